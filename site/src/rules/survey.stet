// The survey asks each question once and gives no feedback, so that it finds what a learner
// expects and not what the page has taught them.
import random
import ./answer { Answer, is_answered }
import ./belief { beliefs_in, table_order }
import ./chain { links_in }
import ./operators { Table }
import ./question { Pair, Question, questions_in }
import ./ranking { Reach }
import ./roster { Learner, Stage }
import ./round { Plan }

// A pair isn't asked the other way round within this many questions, or one would just echo the
// other.
const echo_distance = 2

// Why a question might be asked next, from the best reason to the worst.
type Priority = completes_a_pair | heads_against_the_table | fresh | would_be_an_echo

// What Questions shows. It stops after the short round, and finishes when nothing is left.
pub type Step = ask(Question, Stage) | stop | finish

pub fn next_step(plan: Plan, learner: Learner) -> Step {
  spec is_mid_round = is_in_the_round(plan, learner.answers)
  spec has_more = questions_in(plan.table).any(it => not is_answered(learner.answers, it))
  claim (result == :finish) == not has_more
  claim (result == :stop)
    == (plan.has_round() and not is_mid_round and has_more and not learner.keeps_going)
  claim if result is :ask(question, stage) {
    questions_in(plan.table).has(question)
      and not is_answered(learner.answers, question)
      and plan.round_questions().has(question) == is_mid_round
      and stage == if is_mid_round { Stage.round } else { Stage.survey }
  }

  question = next_question(plan, learner.answers, seed: learner.id) else return :finish
  if plan.round_questions().has(question) { return :ask(question, :round) }
  if plan.has_round() and not learner.keeps_going { :stop } else { :ask(question, :survey) }
}

// Most people won't answer them all, so the short round comes first, and within it or after it, the
// questions that tell the most. `seed` gives each learner their own order among the rest.
fn next_question(plan: Plan, answers: [Answer], seed: Int) -> Question? {
  claim if result is some(question) { questions_in(plan.table).has(question) }
  claim if result is some(question) { not is_answered(answers, question) }
  claim (result is none) == questions_in(plan.table).all(question => is_answered(answers, question))

  // While a question of the round is unanswered, none is asked from outside it.
  claim if is_in_the_round(plan, answers) {
    result is some(question) and plan.round_questions().has(question)
  }

  table = plan.table
  reach = Reach(table.operators(), links_in(beliefs_in(answers, table)))
  in_table = questions_in(table).filter(question => not is_answered(answers, question))
  in_round = plan.round_questions().filter(question => not is_answered(answers, question))
  var open = if in_round.is_empty() { in_table } else { in_round }
  var shuffler = random.new(seed)
  shuffler.shuffle(edit open)
  open.min_by(question => (Int(priority_of(question, answers, reach)), level_gap(question)))
}

spec fn is_in_the_round(plan: Plan, answers: [Answer]) -> Bool {
  plan.round_questions().any(question => not is_answered(answers, question))
}

fn priority_of(question: Question, answers: [Answer], reach: Reach) -> Priority {
  if question.mirror() is some(mirror) and is_answered(answers, mirror) {
    is_recent = is_answered(answers.last_items(echo_distance), mirror)
    return if is_recent { :would_be_an_echo } else { :completes_a_pair }
  }

  if is_heading_against_the_table(question.pair(), reach) {
    :heads_against_the_table
  } else {
    :fresh
  }
}

// Whether the learner's other beliefs, chained together, would order this pair as the table
// doesn't.
fn is_heading_against_the_table(pair: Pair, reach: Reach) -> Bool {
  (first, second) = (pair.first.operator(), pair.second.operator())
  match table_order(pair) {
    :first_wins => reach.leads(second, first)
    :second_wins => reach.leads(first, second)
    else => reach.leads(first, second) != reach.leads(second, first)
  }
}

// Neighbors in the table are the likeliest to be mixed up, and are enough to rank every operator.
// An operator beside itself helps to rank none, so it waits for them.
fn level_gap(question: Question) -> Int {
  if question.left == question.right {
    2
  } else {
    (question.left.level - question.right.level).abs()
  }
}

pub data Progress { answered: Int, total: Int }

fn Progress.is_complete(self) -> Bool { @answered == @total }

pub fn progress(table: Table, answers: [Answer]) -> Progress {
  progress_through(questions_in(table), answers)
}

pub fn round_progress(plan: Plan, answers: [Answer]) -> Progress {
  claim result.is_complete() == not is_in_the_round(plan, answers)

  progress_through(plan.round_questions(), answers)
}

// How many learners have answered every question of the round.
pub fn count_finished(plan: Plan, learners: [Learner]) -> Int {
  claim result == learners.count(learner => not is_in_the_round(plan, learner.answers))

  learners.count(learner => round_progress(plan, learner.answers).is_complete())
}

fn progress_through(questions: [Question], answers: [Answer]) -> Progress {
  Progress { answered: questions.count(it => is_answered(answers, it)), total: questions.size }
}

// The question whose answer may be taken back as a slip.
pub fn undoable_question(table: Table, learner: Learner) -> Question? {
  if not learner.can_undo() { return none }
  last = try learner.answers.last()
  questions_in(table).first_where(question => last.is_to(question))
}
