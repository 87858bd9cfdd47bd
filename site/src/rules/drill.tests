import ./belief { beliefs_in }
import ./helpers { answers_of, generated_answers, question_in, table_of }
import ./question { Side }

const sample = "right: power\nprefix: negative\nleft: times\nleft: plus, minus\npostfix: maybe"

test "a miss is settled by two right answers in a row" {
  table = table_of(sample)
  (right, wrong, unsure) = ("x plus (y times z)", "(x plus y) times z", "x plus y times z")
  answers = answers_of(table, [right, wrong, right, unsure, right, right, right])
  needed = List.filled_by(8, n => answers_needed(answers[..n], question_in(table, unsure)))
  expect needed == [0, 0, 2, 1, 2, 1, 0, 0]
}

// The questions that the drill asks of someone who now gets each one right.
fn drill_to_the_end(table: Table, edit answers: List<Answer>) -> List<Text> {
  var asked = List<Text>()
  while next_question(table, answers) is some(question) {
    asked.push(question.spoken())
    answers.push(Answer.to(question, question.correct()))
  }

  asked
}

test "the drill takes turns among the pairs that differ, and asks nothing new" {
  table = table_of(sample)
  var answers = answers_of(table, [
    "(x plus y) times z",
    "(negative y) times z",
    "(x times y) plus z",
    "(x power y) minus z",
    "x minus (y plus z)",
  ])
  expect drill_to_the_end(table, edit answers) == [
    "x plus y times z", "x times y plus z", "x minus y plus z",
    "x plus y times z", "x minus y plus z",
  ]
}

test "every belief that differs is drilled, until none does" (picks: List<(u8, Side?)>) {
  table = table_of(sample)
  var answers = generated_answers(table, picks)
  for belief in beliefs_in(answers, table) {
    if belief.differs_from_table() { expect due_pairs(table, answers).has(belief.pair) }
  }

  _ = drill_to_the_end(table, edit answers)
  expect beliefs_in(answers, table).all(belief => not belief.differs_from_table())
}

test "feedback gives the table's reason" {
  table = table_of(sample)
  expect explain(question_in(table, "negative y power z"))
    == "In the table, “power” goes before “negative”. So it groups as negative (y power z)."
  expect explain(question_in(table, "x minus y plus z"))
    == "In the table, “minus” is level with “plus”, left to right. So it groups as (x minus y) plus z."
}
