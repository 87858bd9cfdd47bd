// Which pairs surprise learners. Only a first answer to a question counts, since later ones come
// after the drill has given the table away.
import ./answer { Answer, is_about, is_answered }
import ./belief { describe, table_order }
import ./drill
import ./operators { Table }
import ./question { Pair, Question, pairs_in }
import ./roster { Learner }

pub type Reaction = not_asked | agreed | unsure | surprised

fn first_reaction(answers: [Answer], question: Question) -> Reaction {
  first = answers.first_where(answer => answer.is_to(question)) else return :not_asked
  chosen = first.chosen else return :unsure
  if chosen == question.correct() { :agreed } else { :surprised }
}

pub proof fn later_answers_change_no_reaction(
  before: [Answer],
  after: [Answer],
  question: Question,
) {
  require before.is_prefix_of(after) and is_answered(before, question)
  claim first_reaction(after, question) == first_reaction(before, question)
}

// A pair that's asked both ways round takes the stronger of its two reactions.
pub fn reaction_to(answers: [Answer], pair: Pair) -> Reaction {
  // Nobody is counted for a pair that they never compared, or called surprised if they agreed.
  claim if result != :not_asked {
    any answer in answers { is_about(answer, pair) }
  }

  claim if result == :surprised {
    any question in pair.questions() {
      answers.any(it => it.is_to(question) and it.chosen == question.correct().other())
    }
  }

  for reaction in [Reaction.surprised, Reaction.unsure, Reaction.agreed] {
    if pair.questions().any(it => first_reaction(answers, it) == reaction) { return reaction }
  }

  :not_asked
}

// How many learners first grouped a question in the way that the table doesn't.
pub data Misreading { question: Question, count: Int }

// These count learners. `settled` is those of the surprised who have since got through its drill.
pub data Finding {
  pair: Pair,
  asked: Int,
  surprised: Int,
  unsure: Int,
  settled: Int,
  misreadings: List<Misreading>,
}

fn finding_for(pair: Pair, learners: [Learner]) -> Finding {
  reactions = learners.map(learner => reaction_to(learner.answers, pair))
  var settled = 0
  for at, learner in learners {
    if reactions[at] == :surprised and not drill.is_due(learner.answers, pair) { settled += 1 }
  }

  misreadings = pair.questions().map(question => Misreading {
    question,
    count: learners.count(learner => first_reaction(learner.answers, question) == :surprised),
  })

  Finding {
    pair,
    asked: reactions.count(reaction => reaction != :not_asked),
    surprised: reactions.count(reaction => reaction == :surprised),
    unsure: reactions.count(reaction => reaction == :unsure),
    settled,
    misreadings: misreadings.filter(misreading => misreading.count > 0),
  }
}

// Every pair, from the one that surprised the most learners. A tie goes to the pair that fewer
// agreed with, and then to the one whose operators are further apart in the table.
pub fn findings(table: Table, learners: [Learner]) -> List<Finding> {
  claim every at in 1..result.size { result[at - 1].surprised >= result[at].surprised }

  var found = pairs_in(table).map(pair => finding_for(pair, learners))
  found.sort_by(it => (-it.surprised, it.agreed(), it.pair.first.level - it.pair.second.level))
  found
}

pub fn Finding.agreed(self) -> Int { @asked - @surprised - @unsure }

pub fn Finding.rule(self) -> Text { describe(@pair, table_order(@pair)) }

pub fn Finding.tally(self) -> Text {
  var text = "Surprised {@surprised} of {@asked.with_noun("learner", "learners")} asked."
  if @unsure > 0 { text.add(" Not sure: {@unsure}.") }
  if @settled > 0 { text.add(" Since settled in the drill: {@settled}.") }
  text
}

pub fn Misreading.spoken(self) -> Text {
  expected = @question.part(@question.correct().other())
  "In “{@question.spoken()}”, {@count} expected “{expected}” first."
}

// The surprises as plain text, to paste into a message or an issue.
pub fn as_text(language: Str, surprises: [Finding]) -> Text {
  var lines: List<Text> = ["The most surprising pairs in {language}"]
  for at, finding in surprises {
    lines += ["", "{at + 1}. In the table, {finding.rule()}.", finding.tally()]
    lines += finding.misreadings.map(misreading => misreading.spoken())
  }

  lines.join("\n") + "\n"
}
