// The drill goes back over the pairs that a learner had differently from the table, with feedback.
import ./answer { Answer, choices_for, is_answered, latest_choice }
import ./belief { beliefs_in, describe, differs_by_a_wrong_answer, table_order }
import ./operators { Table }
import ./question { Pair, Question, is_from, pairs_in }

// With two parts to choose from, one right answer could be luck.
pub const streak_to_settle = 2

// How many more right answers in a row a question needs. "Not sure" counts as a miss, and a
// question that's never been missed needs none.
pub fn answers_needed(answers: [Answer], question: Question) -> Int {
  // It takes two, however many misses came before.
  claim result
    == if was_missed(answers, question, ago: 1) {
      2
    } else if was_missed(answers, question, ago: 2) {
      1
    } else {
      0
    }

  choices = choices_for(answers, question)
  last_miss = choices.find_last_where(choice => choice != question.correct()) else return 0
  max(0, streak_to_settle - (choices.size - 1 - last_miss))
}

// Whether one of the answers to a question was wrong or "not sure". The latest was 1 ago.
spec fn was_missed(answers: [Answer], question: Question, ago: Int) -> Bool {
  choices = choices_for(answers, question)
  1 <= ago <= choices.size and choices[choices.size - ago] != question.correct()
}

pub fn is_due(answers: [Answer], pair: Pair) -> Bool {
  claim result == any question in pair.questions() {
    was_missed(answers, question, ago: 1) or was_missed(answers, question, ago: 2)
  }

  pair.questions().any(question => answers_needed(answers, question) > 0)
}

// Nobody is left with a wrong answer that the drill won't bring up.
pub proof fn no_miss_is_left_out(answers: [Answer], pair: Pair, question: Question) {
  require pair.questions().has(question) and is_answered(answers, question)
  require latest_choice(answers, question) != question.correct()
  claim is_due(answers, pair)
}

// Whoever gets to the end of the drill has the table's answer to every question that they've
// answered, and no belief that differs from it.
pub proof fn ends_in_agreement(table: Table, answers: [Answer]) {
  require next_question(table, answers) is none
  claim every question: Question {
    if is_from(question, table) and is_answered(answers, question) {
      latest_choice(answers, question) == question.correct()
    }
  }

  claim every belief in beliefs_in(answers, table) { not belief.differs_from_table() }

  prove every pair in pairs_in(table) {
    every question in pair.questions() {
      if is_answered(answers, question) { latest_choice(answers, question) == question.correct() }
    }
  }

  prove every belief in beliefs_in(answers, table) { not belief.differs_from_table() } by {
    differs_by_a_wrong_answer(answers, table, belief)
  }
}

pub fn due_pairs(table: Table, answers: [Answer]) -> List<Pair> {
  claim every pair: Pair {
    result.has(pair) == (pairs_in(table).has(pair) and is_due(answers, pair))
  }

  pairs_in(table).filter(pair => is_due(answers, pair))
}

// Goes round the due pairs, both ways round, from the question that has waited longest. It leaves
// out any that the survey hasn't asked, so that a first answer is never one from the drill.
pub fn next_question(table: Table, answers: [Answer]) -> Question? {
  claim if result is some(question) { is_answered(answers, question) }
  claim if result is some(question) {
    any pair in pairs_in(table) { pair.questions().has(question) and is_due(answers, pair) }
  }

  claim (result is none) == pairs_in(table).all(pair => not is_due(answers, pair))

  questions = pairs_in(table).flat_map(pair => questions_to_drill(answers, pair))
  questions.min_by(question => answers.find_last_where(answer => answer.is_to(question)) else 0)
}

fn questions_to_drill(answers: [Answer], pair: Pair) -> List<Question> {
  claim result.is_empty() == not is_due(answers, pair)
  claim every question in result {
    pair.questions().has(question) and is_answered(answers, question)
  }

  if not is_due(answers, pair) { return [] }
  pair.questions().filter(question => is_answered(answers, question))
}

// Why the table's answer is what it is.
pub fn explain(question: Question) -> Text {
  pair = question.pair()
  reason = describe(pair, table_order(pair))
  "In the table, {reason}. So it groups as {question.expression().bracketed()}."
}
