// Which pairs surprise learners. Only a first answer to a question counts, and only if it came
// before the drill gave its pair's rule away.
import ./answer { Answer, choices_for, is_about, is_answered, is_answered_twice }
import ./belief { believed_order, describe, table_order }
import ./drill
import ./operators { Table }
import ./question { Pair, Question, Side, pairs_in }
import ./roster { Learner }
import ./round { Plan }

pub type Reaction = not_asked | agreed | unsure | surprised

// Whether a question about the pair has been answered again, which only happens in the drill.
spec fn was_drilled(answers: [Answer], pair: Pair) -> Bool {
  any question in pair.questions() {
    any at, answer in answers {
      answer.is_to(question) and is_answered(answers[..at], question)
    }
  }
}

// Whether the question was answered before any drill of its two operators, either way round.
spec fn is_counted(answers: [Answer], question: Question) -> Bool {
  any at, answer in answers {
    answer.is_to(question)
      and not was_drilled(answers[..at], Pair { first: question.left, second: question.right })
  }
}

spec fn first_chose(answers: [Answer], question: Question, chosen: Side?) -> Bool {
  is_counted(answers, question) and choices_for(answers, question).first() == some(chosen)
}

spec fn first_missed(answers: [Answer], question: Question) -> Bool {
  first_chose(answers, question, question.correct().other())
}

fn first_reaction(answers: [Answer], question: Question) -> Reaction {
  claim (result == :not_asked) == not is_counted(answers, question)
  claim (result == :agreed) == first_chose(answers, question, question.correct())
  claim (result == :unsure) == first_chose(answers, question, none)
  claim (result == :surprised) == first_missed(answers, question)

  at = answers.find_where(answer => answer.is_to(question)) else return :not_asked
  if question.mirror() is some(mirror) and is_answered_twice(answers[..at], mirror) {
    return :not_asked
  }

  chosen = answers[at].chosen else return :unsure
  if chosen == question.correct() { :agreed } else { :surprised }
}

pub proof fn later_answers_change_no_reaction(
  before: [Answer],
  after: [Answer],
  question: Question,
) {
  require before.is_prefix_of(after) and is_answered(before, question)
  claim first_reaction(after, question) == first_reaction(before, question)
}

// A pair that's asked both ways round takes the stronger of its two reactions.
pub fn reaction_to(answers: [Answer], pair: Pair) -> Reaction {
  // Nobody is counted for a pair that they never compared, or called surprised if they agreed.
  claim if result != :not_asked {
    any answer in answers { is_about(answer, pair) }
  }

  claim if result == :surprised {
    any question in pair.questions() {
      answers.any(it => it.is_to(question) and it.chosen == question.correct().other())
    }
  }

  // A miss either way round is a surprise, and it takes every answer that counts to agree.
  spec asked = pair.questions().filter(it => is_counted(answers, it))
  claim (result == :not_asked) == asked.is_empty()
  claim (result == :surprised) == pair.questions().any(it => first_missed(answers, it))
  claim (result == :agreed)
    == (not asked.is_empty() and asked.all(it => first_chose(answers, it, it.correct())))

  reactions = pair.questions().map(question => first_reaction(answers, question))
  for reaction in [Reaction.surprised, Reaction.unsure, Reaction.agreed] {
    if reactions.has(reaction) { return reaction }
  }

  :not_asked
}

// No answer in the drill, right or wrong, changes how a learner is counted for any pair.
pub proof fn drill_changes_no_reaction(
  table: Table,
  before: [Answer],
  after: [Answer],
  chosen: Side?,
  pair: Pair,
) {
  require drill.next_question(table, before) is some(asked)
    and after == before + [Answer.to(asked, chosen)]
  claim reaction_to(after, pair) == reaction_to(before, pair)

  prove every question in pair.questions() {
    first_reaction(after, question) == first_reaction(before, question)
  } by {
    if is_answered(before, question) { later_answers_change_no_reaction(before, after, question) }
  }
}

// Ranking tells a pair's rule once there's a belief about it, and Drill with each verdict. The
// answers up to then are final, and whatever follows them can't change how the learner reacted.
pub proof fn being_told_fixes_a_reaction(told: [Answer], later: [Answer], pair: Pair) {
  require believed_order(told, pair) is not none or was_drilled(told, pair)
  require told.is_prefix_of(later)
  claim reaction_to(later, pair) == reaction_to(told, pair)
  claim every question in pair.questions() {
    first_reaction(later, question) == first_reaction(told, question)
  }

  prove every question in pair.questions() {
    first_reaction(later, question) == first_reaction(told, question)
  } by {
    if is_answered(told, question) {
      later_answers_change_no_reaction(told, later, question)
    } else {
      a_drill_leaves_the_rest_out(told, later, pair, question)
    }
  }
}

proof fn a_drill_leaves_the_rest_out(
  told: [Answer],
  later: [Answer],
  pair: Pair,
  question: Question,
) {
  require was_drilled(told, pair) and told.is_prefix_of(later)
  require pair.questions().has(question) and not is_answered(told, question)
  claim first_reaction(later, question) == :not_asked
}

// How many learners first grouped a question in the way that the table doesn't.
pub data Misreading { question: Question, count: Int }

// These count learners. `settled` is those of the surprised who have since got through its drill.
pub data Finding {
  pair: Pair,
  asked: Int,
  surprised: Int,
  unsure: Int,
  settled: Int,
  misreadings: List<Misreading>,
}

spec fn count_reacting(learners: [Learner], pair: Pair, reaction: Reaction) -> Int {
  learners.count(learner => reaction_to(learner.answers, pair) == reaction)
}

// Whether each learner is counted once, under their own reaction.
spec fn counts_each_learner(finding: Finding, learners: [Learner]) -> Bool {
  pair = finding.pair
  finding.asked == learners.size - count_reacting(learners, pair, :not_asked)
    and finding.surprised == count_reacting(learners, pair, :surprised)
    and finding.unsure == count_reacting(learners, pair, :unsure)
    and finding.agreed() == count_reacting(learners, pair, :agreed)
    and finding.settled == learners.count(learner => has_settled(learner, pair))
}

spec fn has_settled(learner: Learner, pair: Pair) -> Bool {
  reaction_to(learner.answers, pair) == :surprised and not drill.is_due(learner.answers, pair)
}

// Whether it lists just those of its pair's questions that someone first missed, with how many did.
spec fn lists_each_misreading(finding: Finding, learners: [Learner]) -> Bool {
  (every misreading in finding.misreadings {
    finding.pair.questions().has(misreading.question)
      and misreading.count == count_missing(learners, misreading.question)
      and misreading.count > 0
  })
    and every question in finding.pair.questions() {
      count_missing(learners, question) == 0
        or finding.misreadings.any(it => it.question == question)
    }
}

spec fn count_missing(learners: [Learner], question: Question) -> Int {
  learners.count(learner => first_missed(learner.answers, question))
}

fn finding_for(pair: Pair, learners: [Learner]) -> Finding {
  claim result.pair == pair
  claim counts_each_learner(result, learners)
  claim lists_each_misreading(result, learners)

  reactions = learners.map(learner => reaction_to(learner.answers, pair))
  var settled = 0
  for at, learner in learners {
    invariant settled == learners[..at].count(it => has_settled(it, pair))

    if reactions[at] == :surprised and not drill.is_due(learner.answers, pair) { settled += 1 }
  }

  misreadings = pair.questions().map(question => misreading_of(question, learners))
  Finding {
    pair,
    asked: reactions.count(reaction => reaction != :not_asked),
    surprised: reactions.count(reaction => reaction == :surprised),
    unsure: reactions.count(reaction => reaction == :unsure),
    settled,
    misreadings: misreadings.filter(misreading => misreading.count > 0),
  }
}

fn misreading_of(question: Question, learners: [Learner]) -> Misreading {
  claim result.question == question and result.count == count_missing(learners, question)

  count = learners.count(learner => first_reaction(learner.answers, question) == :surprised)
  Misreading { question, count }
}

// Every pair, from the one that surprised the most learners. A tie goes to the pair that fewer
// agreed with, and then to the one whose operators are further apart in the table.
pub fn findings(table: Table, learners: [Learner]) -> List<Finding> {
  claim is_permutation(result.map(finding => finding.pair), pairs_in(table))
  claim every finding in result { counts_each_learner(finding, learners) }
  claim every finding in result { lists_each_misreading(finding, learners) }
  claim every at in 1..result.size { may_come_before(result[at - 1], result[at]) }

  var found = pairs_in(table).map(pair => finding_for(pair, learners))
  found.sort_by(
    it => (-it.surprised, it.agreed(), -(it.pair.first.level - it.pair.second.level).abs())
  )
  found
}

spec fn may_come_before(a: Finding, b: Finding) -> Bool {
  if a.surprised != b.surprised { return a.surprised > b.surprised }
  if a.agreed() != b.agreed() { return a.agreed() < b.agreed() }
  (a.pair.first.level - a.pair.second.level).abs()
    >= (b.pair.first.level - b.pair.second.level).abs()
}

// Every pair of the short round in the table's order, even one that nobody has answered.
pub fn round_findings(plan: Plan, learners: [Learner]) -> List<Finding> {
  claim result.map(finding => finding.pair) == plan.round
  claim every finding in result { counts_each_learner(finding, learners) }

  plan.round.map(pair => finding_for(pair, learners))
}

pub fn Finding.agreed(self) -> Int { @asked - @surprised - @unsure }

pub fn Finding.rule(self) -> Text { describe(@pair, table_order(@pair)) }

pub fn Finding.tally(self) -> Text {
  var text = "Surprised {@surprised} of {@asked.with_noun("learner", "learners")} asked."
  if @unsure > 0 { text.add(" Not sure: {@unsure}.") }
  if @settled > 0 { text.add(" Since settled in the drill: {@settled}.") }
  text
}

pub fn Misreading.spoken(self) -> Text {
  expected = @question.part(@question.correct().other())
  "In “{@question.spoken()}”, {@count} expected “{expected}” first."
}

// The surprises as plain text, to paste into a message or an issue.
pub fn as_text(language: Str, surprises: [Finding]) -> Text {
  var lines: List<Text> = ["The most surprising pairs in {language}"]
  for at, finding in surprises {
    lines += ["", "{at + 1}. In the table, {finding.rule()}.", finding.tally()]
    lines += finding.misreadings.map(misreading => misreading.spoken())
  }

  lines.join("\n") + "\n"
}

pub fn round_as_text(language: Str, finished: Str, round: [Finding]) -> Text {
  var lines: List<Text> = ["The short round in {language}", finished]
  for at, finding in round {
    lines += [
      "",
      "{at + 1}. In the table, {finding.rule()}.",
      "Surprised: {finding.surprised}. Not sure: {finding.unsure}. Agreed: {finding.agreed()}.",
    ]
  }

  lines.join("\n") + "\n"
}
