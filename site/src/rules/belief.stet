// What a learner believes about a pair of operators.
import ./answer { Answer, is_about, latest_choice }
import ./question { Pair, Question, Side, pairs_in }
import ./operators { Table }

// Either one of a pair goes first wherever it stands, or the two are level and their places decide.
pub type Order = first_wins | second_wins | left_to_right | right_to_left

pub data Belief { pair: Pair, order: Order }

// "Plus first" in "x plus y times z" may mean that plus beats times, or just that it's on the left.
// So a belief takes the latest answer to each of the pair's questions, and is none without them.
pub fn believed_order(answers: [Answer], pair: Pair) -> Order? {
  // There's no belief without an answer that compared the two, and the direction comes from it.
  claim if result is not none {
    any answer in answers { is_about(answer, pair) and answer.chosen is not none }
  }

  claim if result == some(:first_wins) { has_chosen(answers, pair.first, over: pair.second) }
  claim if result == some(:second_wins) { has_chosen(answers, pair.second, over: pair.first) }
  claim if result == some(:left_to_right) { has_chosen_both_ways(answers, pair, :left) }
  claim if result == some(:right_to_left) { has_chosen_both_ways(answers, pair, :right) }

  // For two infix operators, an answer to just one way round is never enough.
  spec a = pair.first.operator()
  spec b = pair.second.operator()
  claim if result is not none and a.position == :infix and b.position == :infix {
    answers.any(it => it.left == a and it.right == b and it.chosen is not none)
      and answers.any(it => it.left == b and it.right == a and it.chosen is not none)
  }

  // There's a belief just when the latest answer to each question picks a side, and it fits them
  // all.
  spec questions = pair.questions()
  claim (result is not none)
    == (not questions.is_empty() and questions.all(it => latest_choice(answers, it) is not none))
  claim if result is some(order) {
    every question in questions {
      latest_choice(answers, question) == side_under(order, pair, question)
    }
  }

  // Operators are only level if both are infix, and an operator never goes before itself.
  claim if result is some(order) {
    if is_level(order) {
      a.position == :infix and b.position == :infix
    } else {
      not pair.is_repeat()
    }
  }

  match (pair.forward(), pair.backward()) {
    (some(forward), some(backward)) =>
      order_of(try latest_choice(answers, forward), try latest_choice(answers, backward))
    (some(forward), none) => order_of_one(try latest_choice(answers, forward), first_is_on: :left)
    (none, some(backward)) =>
      order_of_one(try latest_choice(answers, backward), first_is_on: :right)
    (none, none) => none
  }
}

table order_of(forward: Side, backward: Side) -> Order {
  :left  | :right => :first_wins
  :right | :left  => :second_wins
  :left  | :left  => :left_to_right
  :right | :right => :right_to_left
}

fn order_of_one(chosen: Side, first_is_on: Side) -> Order {
  if chosen == first_is_on { :first_wins } else { :second_wins }
}

pub spec fn is_level(order: Order) -> Bool { order is :left_to_right | :right_to_left }

// The side that someone who believes `order` would choose.
pub spec fn side_under(order: Order, pair: Pair, question: Question) -> Side {
  match order {
    :first_wins => if question.left == pair.first { :left } else { :right }
    :second_wins => if question.left == pair.second { :left } else { :right }
    :left_to_right => :left
    :right_to_left => :right
  }
}

spec fn has_chosen(answers: [Answer], winner: operators.Entry, over: operators.Entry) -> Bool {
  answers.has(Answer { left: winner.operator(), right: over.operator(), chosen: :left })
    or answers.has(Answer { left: over.operator(), right: winner.operator(), chosen: :right })
}

spec fn has_chosen_both_ways(answers: [Answer], pair: Pair, side: Side) -> Bool {
  (a, b) = (pair.first.operator(), pair.second.operator())
  answers.has(Answer { left: a, right: b, chosen: side })
    and answers.has(Answer { left: b, right: a, chosen: side })
}

// Taking away every answer about other operators never changes a belief.
pub proof fn rests_only_on_its_own_answers(answers: [Answer], pair: Pair) {
  claim believed_order(answers, pair)
    == believed_order(answers.filter(answer => is_about(answer, pair)), pair)

  // A belief reads the latest choice for the pair's forward question,
  if pair.forward() is some(question) { latest_choice_is_kept(answers, pair, question) }

  // and for its backward one, and nothing else.
  if pair.backward() is some(question) { latest_choice_is_kept(answers, pair, question) }
}

proof fn latest_choice_is_kept(answers: [Answer], pair: Pair, question: Question) {
  require pair.forward() == question or pair.backward() == question

  spec kept = answers.filter(answer => is_about(answer, pair))
  claim latest_choice(answers, question) == latest_choice(kept, question)
}

// The order that someone who knew the table would show.
pub fn table_order(pair: Pair) -> Order {
  spec first = pair.first
  spec second = pair.second
  claim if first.name != second.name and first.level < second.level { result == :first_wins }
  claim if first.name != second.name and first.level > second.level { result == :second_wins }
  claim if first.level == second.level and first.kind == second.kind {
    result == if first.kind == :left { Order.left_to_right } else { Order.right_to_left }
  }

  correct = pair.questions().map(question => Answer.to(question, question.correct()))
  believed_order(correct, pair) else panic("only a pair that has a question has an order")
}

pub fn beliefs_in(answers: [Answer], table: Table) -> List<Belief> {
  claim every belief in result { believed_order(answers, belief.pair) == belief.order }
  claim every belief in result { pairs_in(table).has(belief.pair) }

  // None is left out, and none is listed twice.
  claim every pair in pairs_in(table) {
    if believed_order(answers, pair) is some(order) { result.has(Belief { pair, order }) }
  }

  claim result.size == pairs_in(table).count(pair => believed_order(answers, pair) is not none)

  var beliefs = List<Belief>()
  for pair in pairs_in(table) {
    if believed_order(answers, pair) is some(order) { beliefs.push(Belief { pair, order }) }
  }

  beliefs
}

pub fn Belief.differs_from_table(self) -> Bool { @order != table_order(@pair) }

// A belief is said to differ from the table just when one of the answers behind it is wrong.
pub proof fn differs_by_a_wrong_answer(answers: [Answer], table: Table, belief: Belief) {
  require pairs_in(table).has(belief.pair) and believed_order(answers, belief.pair) == belief.order
  claim belief.differs_from_table() == any question in belief.pair.questions() {
    latest_choice(answers, question) != question.correct()
  }
}

// Says an order in a few words. Names are quoted, since many are small words such as "and".
pub fn describe(pair: Pair, order: Order) -> Text {
  (first, second) = ("“{pair.first.name}”", "“{pair.second.name}”")
  tie = if pair.is_repeat() { "a run of {first} goes" } else { "{first} is level with {second}," }
  match order {
    :first_wins => "{first} goes before {second}"
    :second_wins => "{second} goes before {first}"
    :left_to_right => "{tie} left to right"
    :right_to_left => "{tie} right to left"
  }
}
