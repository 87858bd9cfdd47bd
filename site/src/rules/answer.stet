// What a learner has answered. A learner's answers are a list, from the oldest to the newest.
import json { Json }
import ./operators { Entry, Operator, Position }
import ./question { Pair, Question, Side }

// An answer doesn't record whether it was right, so it still counts after the table has changed.
// `chosen` is none if the learner wasn't sure.
pub data Answer { left: Operator, right: Operator, chosen: Side? }
pub Answer is Json

pub fn Answer.to(question: Question, chosen: Side?) -> Answer {
  claim result.is_to(question) and result.chosen == chosen

  Answer { left: question.left.operator(), right: question.right.operator(), chosen }
}

pub fn Answer.is_to(self, question: Question) -> Bool {
  // An answer belongs to its operators' names and positions, whatever their levels are now.
  claim result == (stands_for(@left, question.left) and stands_for(@right, question.right))

  @left == question.left.operator() and @right == question.right.operator()
}

spec fn stands_for(operator: Operator, entry: Entry) -> Bool {
  operator.name == entry.name
    and operator.position == match entry.kind {
      :left | :right => Position.infix
      :prefix => Position.prefix
      :postfix => Position.postfix
    }
}

// Whether the answer's expression had just these two operators in it, either way round.
pub spec fn is_about(answer: Answer, pair: Pair) -> Bool {
  (a, b) = (pair.first.operator(), pair.second.operator())
  (answer.left == a and answer.right == b) or (answer.left == b and answer.right == a)
}

// What was chosen each time that this question was asked, from the oldest.
pub fn choices_for(answers: [Answer], question: Question) -> List<Side?> {
  answers.filter(answer => answer.is_to(question)).map(answer => answer.chosen)
}

// The drill's claims count back along those choices, so none may be skipped or out of its place.
pub proof fn each_answer_adds_its_choice(answers: [Answer], question: Question) {
  claim choices_for(answers, question) == match answers.last() {
    none => []
    some(last) => choices_for(answers[..answers.size - 1], question)
      + if last.is_to(question) { [last.chosen] } else { [] }
  }
}

pub fn is_answered(answers: [Answer], question: Question) -> Bool {
  claim result == any answer in answers { answer.is_to(question) }

  answers.any(answer => answer.is_to(question))
}

pub fn is_answered_twice(answers: [Answer], question: Question) -> Bool {
  claim result == any at, answer in answers {
    answer.is_to(question) and is_answered(answers[..at], question)
  }

  first = answers.find_where(answer => answer.is_to(question)) else return false
  is_answered(answers[first + 1..], question)
}

// The side that was chosen last time, which is none if that was "not sure" or it's never been
// asked.
pub fn latest_choice(answers: [Answer], question: Question) -> Side? {
  claim result == (choices_for(answers, question).last() else none)
  claim if not is_answered(answers, question) { result is none }
  claim every at, answer in answers {
    if answer.is_to(question) and not is_answered(answers[at + 1..], question) {
      result == answer.chosen
    }
  }

  answers.last_where(answer => answer.is_to(question))?.chosen
}

// Whether the newest answer is the only one to its question.
pub fn ends_with_a_first_answer(answers: [Answer]) -> Bool {
  claim result
    == (answers.last() is some(last) and every at in 0..answers.size - 1 {
      answers[at].left != last.left or answers[at].right != last.right
    })

  last = answers.last() else return false
  not answers[..answers.size - 1].any(it => it.left == last.left and it.right == last.right)
}
