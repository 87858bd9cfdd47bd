// A question puts two operators on either side of one value, y, and asks which of them gets it.
// With only two operators in it, an answer can't be about any others.
import json { Json }
import ./expression { Expression }
import ./grouping
import ./operators { Entry, Table, goes_first }

// Every question calls its values by these names, so no operator's name may have them. Copies that
// have been sent are read by them too.
pub const left_value = "x"
pub const middle_value = "y"
pub const right_value = "z"
pub const value_names: List<Text> = [left_value, middle_value, right_value]

pub type Side = left | right
pub Side is Json

pub fn Side.other(self) -> Side {
  claim result != self

  if self == :left { :right } else { :left }
}

pub data Question { left: Entry, right: Entry } where can_meet(left, right)

// Whether both want the value that's between them.
fn can_meet(left: Entry, right: Entry) -> Bool {
  claim result == (left.kind != :postfix and right.kind != :prefix)

  left.operator().takes_right_value() and right.operator().takes_left_value()
}

// Whether they can meet at least one way round. Two prefix operators never do, nor do two postfix
// ones.
pub fn can_be_paired(a: Entry, b: Entry) -> Bool {
  claim result == not Pair { first: a, second: b }.questions().is_empty()

  can_meet(a, b) or can_meet(b, a)
}

pub fn has_a_question(table: Table) -> Bool {
  table.entries.any(left => table.entries.any(right => can_meet(left, right)))
}

// The same two operators the other way round, if they can stand so.
pub fn Question.mirror(self) -> Question? { question_of(@right, @left) }

// Its two operators in the order that it says them, which may not be the table's.
pub fn Question.pair(self) -> Pair { Pair { first: @left, second: @right } }

// The side that the table works out first.
pub fn Question.correct(self) -> Side {
  // That's the side that's innermost in the expression's one grouping.
  claim grouping.group([@left, @right]) == match result {
    :left => :node(:node(:leaf, @left, :leaf), @right, :leaf)
    :right => :node(:leaf, @left, :node(:leaf, @right, :leaf))
  }

  if goes_first(@left, @right) { :left } else { :right }
}

pub fn Question.expression(self) -> Expression {
  first = if @left.kind == :prefix { "" } else { left_value }
  last = if @right.kind == :postfix { "" } else { right_value }
  Expression { operators: [@left, @right], values: [first, middle_value, last] }
}

pub fn Question.spoken(self) -> Text { @expression().spoken() }

// One side of "x plus y times z" is "x plus y", and the other is "y times z".
pub fn Question.part(self, side: Side) -> Text {
  values = @expression().values
  match side {
    :left => Expression { operators: [@left], values: values[..2] }.spoken()
    :right => Expression { operators: [@right], values: values[1..] }.spoken()
  }
}

// Two operators, in the table's order if they're from `pairs_in`, or in a question's if they're
// from `Question.pair`. An infix operator also makes a pair with itself, since "x minus y minus z"
// has two ways to go.
pub data Pair { first: Entry, second: Entry }

pub fn Pair.is_repeat(self) -> Bool { @first == @second }

pub fn Pair.spoken(self) -> Text {
  if @is_repeat() { "a run of “{@first.name}”" } else { "“{@first.name}” and “{@second.name}”" }
}

// The question that has `first` on the left, if they can stand that way round.
pub fn Pair.forward(self) -> Question? { question_of(@first, @second) }

pub fn Pair.backward(self) -> Question? { question_of(@second, @first) }

fn question_of(left: Entry, right: Entry) -> Question? {
  if can_meet(left, right) { Question { left, right } } else { none }
}

pub fn Pair.questions(self) -> List<Question> {
  // It has each way round that the two can stand, once.
  claim every question: Question { result.has(question) == asks_about(question, self) }
  claim result.size <= 2 and if result.size == 2 { result[0] != result[1] }

  var questions = List<Question>()
  if @forward() is some(question) { questions.push(question) }
  if @backward() is some(question) and not @is_repeat() { questions.push(question) }
  questions
}

pub spec fn asks_about(question: Question, pair: Pair) -> Bool {
  (question.left == pair.first and question.right == pair.second)
    or (question.left == pair.second and question.right == pair.first)
}

pub spec fn is_from(question: Question, table: Table) -> Bool {
  table.entries.has(question.left) and table.entries.has(question.right)
}

pub spec fn has_no_pair_twice(pairs: [Pair]) -> Bool {
  every later in 0..pairs.size {
    every earlier in 0..later {
      pairs[earlier] != pairs[later]
        and (pairs[earlier].first != pairs[later].second
          or pairs[earlier].second != pairs[later].first)
    }
  }
}

spec fn is_listed_if_asked(first: Entry, second: Entry, pairs: [Pair]) -> Bool {
  if can_meet(first, second) or can_meet(second, first) {
    pairs.has(Pair { first, second })
  } else {
    true
  }
}

// Every pair that has a question, with its operators in the table's order.
pub fn pairs_in(table: Table) -> List<Pair> {
  // No two operators that can want the same value are left out,
  claim every question: Question {
    if is_from(question, table) {
      any pair in result { asks_about(question, pair) }
    }
  }

  // no others are listed,
  claim every pair in result {
    table.entries.has(pair.first) and table.entries.has(pair.second)
  }

  claim every pair in result { not pair.questions().is_empty() }

  // and none are listed twice, either way round.
  claim has_no_pair_twice(result)

  var pairs = List<Pair>()
  for at, first in table.entries {
    // Each earlier entry has been paired with itself and all that follow it.
    invariant has_no_pair_twice(pairs)
    invariant every row in 0..at {
      every column in row..table.entries.size {
        is_listed_if_asked(table.entries[row], table.entries[column], pairs)
      }
    }

    for offset, second in table.entries[at..] {
      // So the next pair is a new one.
      invariant every pair in pairs {
        table.entries[..at].has(pair.first)
          or (pair.first == first and table.entries[at..at + offset].has(pair.second))
      }

      if can_be_paired(first, second) { pairs.push(Pair { first, second }) }
    }
  }

  pairs
}

pub spec fn is_named(pair: Pair, one: Str, other: Str) -> Bool {
  (pair.first.name == one and pair.second.name == other)
    or (pair.first.name == other and pair.second.name == one)
}

pub fn questions_in(table: Table) -> List<Question> {
  claim every question: Question { result.has(question) == is_from(question, table) }
  claim result.all_distinct(question => question)

  pairs = pairs_in(table)
  questions = pairs.flat_map(it => it.questions())
  proof share_no_question(pairs)
  questions
}

pub proof fn share_no_question(pairs: [Pair]) {
  require has_no_pair_twice(pairs)
  claim pairs.flat_map(it => it.questions()).all_distinct(question => question)

  if not pairs.is_empty() { share_no_question(pairs[..pairs.size - 1]) }
}
