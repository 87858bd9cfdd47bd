import ./helpers { answers_of, generated_answers, plan_of, question_in, table_of }
import ./question { Side }

const sample = "right: power\nprefix: negative\nleft: times\nleft: plus, minus\npostfix: maybe"

test "the survey asks every question once, whatever is answered" (seed: u16, sides: [Side?; 7]) {
  (plan, table) = (plan_of(sample), table_of(sample))
  var answers = List<Answer>()
  while next_question(plan, answers, seed) is some(question) {
    expect progress(table, answers) == Progress { answered: answers.size, total: 25 }
    answers.push(Answer.to(question, sides[answers.size % 7]))
  }

  expect answers.size == 25
}

test "a pair is asked the other way round, but not at once" (seed: u16) {
  (plan, table) = (plan_of(sample), table_of(sample))
  asked: List<Text> = ["(x plus y) times z", "(negative y) times z", "(negative y) power z"]
  expect next_question(plan, answers_of(table, asked[..1]), seed)?.spoken() != "x times y plus z"
  expect next_question(plan, answers_of(table, asked[..2]), seed)?.spoken() != "x times y plus z"
  expect next_question(plan, answers_of(table, asked), seed)?.spoken() == "x times y plus z"
}

test "a pair is asked early if the learner's order is heading against the table" (seed: u16) {
  (plan, table) = (plan_of(sample), table_of(sample))
  answers = answers_of(table, ["(negative y) power z", "negative (y minus z)"])
  next = next_question(plan, answers, seed)?.spoken() else ""
  expect next is "x power y minus z" | "x minus y power z"
}

type Picks = List<(u8, Side?)> where it.size <= 12

test "the round's questions come first, whatever was answered before" (seed: u16, earlier: Picks) {
  plan = plan_of("{sample}\nask: minus, times, negative\nask: power")
  round: List<Text> = [
    "x power y power z", "negative y times z", "negative y minus z", "x times y minus z",
    "x minus y times z",
  ]
  var answers = generated_answers(plan.table, earlier)
  var open = round.filter(it => not is_answered(answers, question_in(plan.table, it)))
  while next_question(plan, answers, seed) is some(question) {
    expect round_progress(plan, answers) == Progress { answered: 5 - open.size, total: 5 }
    expect open.is_empty() or open.has(question.spoken())
    open.retain(it => it != question.spoken())
    answers.push(Answer.to(question, :left))
  }

  expect progress(plan.table, answers) == Progress { answered: 25, total: 25 }
}

test "a round of every pair is asked in the order that no round is" (seed: u16, earlier: Picks) {
  levels = "right: power\nleft: times\nleft: plus"
  whole = plan_of("{levels}\nask: plus, times, power\nask: plus\nask: times\nask: power")
  answers = generated_answers(whole.table, earlier)
  expect next_question(whole, answers, seed) == next_question(plan_of(levels), answers, seed)
}

test "only a first answer can be taken back, and only until it's final" {
  table = table_of(sample)
  answers = answers_of(table, ["(x plus y) times z", "x plus (y times z)"])
  ada = Learner { id: 1, name: "Ada", answers: answers[..1] }
  expect undoable_question(table, Learner { ..ada, answers: [] }) is none
  expect undoable_question(table, ada)?.spoken() == "x plus y times z"
  expect undoable_question(table, Learner { ..ada, answers }) is none
  expect undoable_question(table, Learner { ..ada, final_count: 1 }) is none
  expect undoable_question(table_of("left: plus"), ada) is none
}
