// The drill goes back over the pairs that a learner had differently from the table, with feedback.
import ./answer { Answer, choices_for, is_answered, latest_choice }
import ./belief { describe, table_order }
import ./operators { Table }
import ./question { Pair, Question, pairs_in }

// With two parts to choose from, one right answer could be luck.
pub const streak_to_settle = 2

// How many more right answers in a row a question needs. "Not sure" counts as a miss, and a
// question that's never been missed needs none.
pub fn answers_needed(answers: [Answer], question: Question) -> Int {
  claim 0 <= result <= streak_to_settle
  claim if choices_for(answers, question).last() is some(choice) and choice != question.correct() {
    result == streak_to_settle
  }

  claim if choices_for(answers, question).all(choice => choice == question.correct()) {
    result == 0
  }

  choices = choices_for(answers, question)
  last_miss = choices.find_last_where(choice => choice != question.correct()) else return 0
  max(0, streak_to_settle - (choices.size - 1 - last_miss))
}

pub fn is_due(answers: [Answer], pair: Pair) -> Bool {
  pair.questions().any(question => answers_needed(answers, question) > 0)
}

// Nobody is left with a wrong answer that the drill won't bring up.
pub proof fn no_miss_is_left_out(answers: [Answer], pair: Pair, question: Question) {
  require pair.questions().has(question) and is_answered(answers, question)
  require latest_choice(answers, question) != question.correct()
  claim is_due(answers, pair)
}

pub fn due_pairs(table: Table, answers: [Answer]) -> List<Pair> {
  pairs_in(table).filter(pair => is_due(answers, pair))
}

// Goes round the due pairs, both ways round, from the question that has waited longest. It leaves
// out any that the survey hasn't asked, so that a first answer is never one from the drill.
pub fn next_question(table: Table, answers: [Answer]) -> Question? {
  claim if result is some(question) { is_answered(answers, question) }
  claim if result is some(question) {
    any pair in pairs_in(table) { pair.questions().has(question) and is_due(answers, pair) }
  }

  claim (result is none) == pairs_in(table).all(pair => not is_due(answers, pair))

  questions = pairs_in(table).flat_map(pair => questions_to_drill(answers, pair))
  questions.min_by(question => answers.find_last_where(answer => answer.is_to(question)) else 0)
}

fn questions_to_drill(answers: [Answer], pair: Pair) -> List<Question> {
  claim result.is_empty() == not is_due(answers, pair)
  claim every question in result {
    pair.questions().has(question) and is_answered(answers, question)
  }

  if not is_due(answers, pair) { return [] }
  pair.questions().filter(question => is_answered(answers, question))
}

// Why the table's answer is what it is.
pub fn explain(question: Question) -> Text {
  pair = Pair { first: question.left, second: question.right }
  reason = describe(pair, table_order(pair))
  "In the table, {reason}. So it groups as {question.expression().bracketed()}."
}
