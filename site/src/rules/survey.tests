import ./helpers { answers_of, table_of }
import ./question { Side }

const sample = "right: power\nprefix: negative\nleft: times\nleft: plus, minus\npostfix: maybe"

test "the survey asks every question once, whatever is answered" (seed: u16, sides: [Side?; 7]) {
  table = table_of(sample)
  var answers = List<Answer>()
  while next_question(table, answers, seed) is some(question) {
    expect progress(table, answers) == Progress { answered: answers.size, total: 25 }
    answers.push(Answer.to(question, sides[answers.size % 7]))
  }

  expect answers.size == 25
}

test "a pair is asked the other way round, but not at once" (seed: u16) {
  table = table_of(sample)
  asked: List<Text> = ["(x plus y) times z", "(negative y) times z", "(negative y) power z"]
  expect next_question(table, answers_of(table, asked[..1]), seed)?.spoken() != "x times y plus z"
  expect next_question(table, answers_of(table, asked[..2]), seed)?.spoken() != "x times y plus z"
  expect next_question(table, answers_of(table, asked), seed)?.spoken() == "x times y plus z"
}

test "a pair is asked early if the learner's order is heading against the table" (seed: u16) {
  table = table_of(sample)
  answers = answers_of(table, ["(negative y) power z", "negative (y minus z)"])
  next = next_question(table, answers, seed)?.spoken() else ""
  expect next is "x power y minus z" | "x minus y power z"
}

test "only a first answer can be taken back, and only until it's final" {
  table = table_of(sample)
  answers = answers_of(table, ["(x plus y) times z", "x plus (y times z)"])
  ada = Learner { id: 1, name: "Ada", answers: answers[..1] }
  expect undoable_question(table, Learner { ..ada, answers: [] }) is none
  expect undoable_question(table, ada)?.spoken() == "x plus y times z"
  expect undoable_question(table, Learner { ..ada, answers }) is none
  expect undoable_question(table, Learner { ..ada, final_count: 1 }) is none
  expect undoable_question(table_of("left: plus"), ada) is none
}
