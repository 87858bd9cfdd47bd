// The learners whose answers this browser holds, and which of them is answering.
import json { Json }
import unicode
import ./answer { Answer, ends_with_a_first_answer }

// The id is random. It tells apart learners who share a name, and shuffles their questions.
// `final_count` is how many answers they had given when Ranking or Drill was last shown for them.
// `keeps_going` is whether they've chosen to go on since they last answered in the short round.
pub data Learner {
  key id: Int,
  name: Text,
  answers: List<Answer> = [],
  final_count: Int = 0,
  keeps_going: Bool = false,
} where 0 <= final_count <= answers.size

pub Learner is Json

pub fn Learner.final_answers(self) -> [Answer] { @answers[..@final_count] }

// Whether the newest answer may be taken back. One that isn't the first to its question is from the
// drill, which may have been in another browser.
pub fn Learner.can_undo(self) -> Bool {
  @answers.size > @final_count and ends_with_a_first_answer(@answers)
}

pub type Roster { pub readonly learners: List<Learner>, current_index: Int }
  claim 0 <= @current_index < @learners.size
  // allow(slow-guard): each learner is added by hand, so there are few.
  claim every later in 0..@learners.size {
    every earlier in 0..later { @learners[earlier].id != @learners[later].id }
  }
  // An answer is only ever lost by a change that someone asks for by name.
  claim every method except [take_back_answer, replace_answers, remove] {
    keeps_every_answer(old self, self)
  }
  // And a final answer stays final, whatever is answered or undone.
  claim every method except [replace_answers, remove] { keeps_final_answers(old self, self) }

pub Roster is Json

spec fn keeps_every_answer(before: Roster, after: Roster) -> Bool {
  before.learners.size <= after.learners.size and every at, learner in before.learners {
    after.learners[at].id == learner.id and learner.answers.is_prefix_of(after.learners[at].answers)
  }
}

spec fn keeps_final_answers(before: Roster, after: Roster) -> Bool {
  before.learners.size <= after.learners.size and every at, learner in before.learners {
    after.learners[at].id == learner.id
      and learner.final_answers().is_prefix_of(after.learners[at].final_answers())
  }
}

pub fn Roster.new(first_id: Int) -> Roster {
  claim result.learners.size == 1
  claim result.current().id == first_id and result.current().answers.is_empty()

  Roster { learners: [Learner { id: first_id, name: "Learner 1" }], current_index: 0 }
}

pub fn Roster.current(self) -> read Learner { @learners[@current_index] }

// Changes name their learner by id, since another tab may have switched to someone else.
fn Roster.index_of(self, id: Int) -> Int? { @learners.find_where(learner => learner.id == id) }

// Whether the same learners are there, and none has changed but the one with this id.
spec fn changes_only(id: Int, before: Roster, after: Roster) -> Bool {
  after.current_index == before.current_index
    and after.learners.size == before.learners.size
    and every at, learner in before.learners {
      if learner.id == id { after.learners[at].id == id } else { after.learners[at] == learner }
    }
}

// The short round is the first part of the survey.
pub type Stage = round | survey | drill

// Returns false, and records nothing, if another tab has since answered the survey's question,
// undone the answer that's being drilled, or deleted the learner.
pub fn Roster.record(edit self, id: Int, answer: Answer, stage: Stage) -> Bool {
  // A first answer to a question is from the survey, and any other is from the drill.
  claim result == any learner in old @learners {
    learner.id == id
      and (stage == :drill)
        == learner.answers.any(it => it.left == answer.left and it.right == answer.right)
  }

  // An answer goes to the learner who gave it, and to nobody else.
  claim changes_only(id, old self, self)
  claim every at, learner in old @learners {
    @learners[at].answers
      == if result and learner.id == id { learner.answers + [answer] } else { learner.answers }
  }

  // One from the drill is final at once, and one from the survey makes none final.
  claim every at, learner in old @learners {
    @learners[at].final_count
      == if result and learner.id == id and stage == :drill {
        @learners[at].answers.size
      } else {
        learner.final_count
      }
  }

  // A round that has resumed ends at the stop again, whatever they chose there before.
  claim every at, learner in old @learners {
    @learners[at].keeps_going
      == (learner.keeps_going and not (result and learner.id == id and stage == :round))
  }

  at = @index_of(id) else return false
  was_asked = @learners[at].answers.any(it => it.left == answer.left and it.right == answer.right)
  if was_asked != (stage == :drill) { return false }
  @learners[at].answers.push(answer)
  if stage == :round { @learners[at].keeps_going = false }
  if stage == :drill { @make_final(id) }
  true
}

// Takes this learner past the stop that follows the short round.
pub fn Roster.keep_going(edit self, id: Int) {
  claim changes_only(id, old self, self)
  claim every at, learner in old @learners {
    if learner.id == id { @learners[at] == Learner { ..learner, keeps_going: true } }
  }

  at = @index_of(id) else return
  @learners[at].keeps_going = true
}

// Puts all that this learner has answered so far beyond Undo.
pub fn Roster.make_final(edit self, id: Int) {
  claim changes_only(id, old self, self)
  claim every at, learner in old @learners {
    if learner.id == id { @learners[at].final_answers() == learner.answers }
  }

  at = @index_of(id) else return
  @learners[at].final_count = @learners[at].answers.size
}

// Whether it can be taken back is decided here, on the newest answers, as another tab may have
// shown Ranking or Drill since this one last looked.
pub fn Roster.take_back_answer(edit self, id: Int) -> Bool {
  claim result == any learner in old @learners {
    learner.id == id
      and learner.final_answers() != learner.answers
      and ends_with_a_first_answer(learner.answers)
  }

  // It takes this learner's newest answer, and nothing from anybody else.
  claim changes_only(id, old self, self)
  claim every at, learner in old @learners {
    @learners[at].answers
      == if result and learner.id == id {
        learner.answers[..learner.answers.size - 1]
      } else {
        learner.answers
      }
  }

  at = @index_of(id) else return false
  if not @learners[at].can_undo() { return false }
  _ = @learners[at].answers.pop()
  true
}

pub fn Roster.select(edit self, id: Int) {
  claim @learners == old @learners
  claim @current().id == if @learners.any(it => it.id == id) { id } else { old @current().id }

  @current_index = @index_of(id) else return
}

pub fn Roster.rename(edit self, id: Int, name: Str) {
  claim changes_only(id, old self, self)
  claim every at, learner in old @learners { @learners[at].answers == learner.answers }

  at = @index_of(id) else return
  free = free_name(name, taken: @learners.filter(other => other.id != id))
  @learners[at].name = free
}

// Does nothing if a learner has that id already.
pub fn Roster.add(edit self, learner: Learner) {
  claim (old @learners).is_prefix_of(@learners) and @learners.any(it => it.id == learner.id)
  claim @current() == old @current()
  claim if (old @learners).any(it => it.id == learner.id) {
    @learners == old @learners
  } else {
    @learners.size == old @learners.size + 1
      and @learners[@learners.size - 1].answers == learner.answers
  }

  if @index_of(learner.id) is not none { return }
  name = free_name(learner.name, taken: @learners)
  @learners.push(Learner { ..learner, name })
}

// The learner who's answering gives way to a namesake with no answers, unless they have none.
pub fn Roster.start_afresh(edit self, new_id: Int) {
  claim (old @learners).is_prefix_of(@learners)
  claim if old @current().answers.is_empty() {
    identical(self, old self)
  } else if not (old @learners).any(it => it.id == new_id) {
    @learners.size == old @learners.size + 1
      and @current().id == new_id
      and @current().answers.is_empty()
  }

  if @current().answers.is_empty() { return }
  @add(Learner {
    id: new_id,
    name: @current().name,
    answers: [],
    final_count: 0,
    keeps_going: false,
  })

  @select(new_id)
}

pub type Merge = added | updated | unchanged | conflicting

// Takes in a learner's answers from another browser. They may have sent them before, and the copies
// may be opened in any order. If they undid an answer in between, neither copy may carry on from
// the other. Nothing then says which is newer, so that's left for a person to decide.
pub fn Roster.merge(edit self, sent: Learner) -> Merge {
  // Nobody else changes.
  claim every at, learner in old @learners { learner.id == sent.id or @learners[at] == learner }
  claim @current().id == old @current().id

  spec known = (old @learners).first_where(it => it.id == sent.id)
  claim result == match known {
    none => Merge.added
    some(it) if sent.answers.is_prefix_of(it.answers) => Merge.unchanged
    some(it) if it.answers.is_prefix_of(sent.answers) => Merge.updated
    else => Merge.conflicting
  }

  claim @learners.size == old @learners.size + if known is none { 1 } else { 0 }
  claim if result is :added | :updated {
    @learners.any(it => it.id == sent.id and it.answers == sent.answers)
  } else {
    @learners == old @learners
  }

  at = @index_of(sent.id) else {
    @add(sent)
    return :added
  }

  if @learners[at].answers.starts_with(sent.answers) { return :unchanged }
  if not sent.answers.starts_with(@learners[at].answers) { return :conflicting }
  @learners[at].answers = sent.answers
  :updated
}

// Settles a conflict in favor of the copy that was sent. If it disagrees about a final answer, any
// of its own might be about a pair that they've been told, so they're all final.
pub fn Roster.replace_answers(edit self, sent: Learner) {
  claim changes_only(sent.id, old self, self)
  claim every learner in @learners { learner.id != sent.id or learner.answers == sent.answers }
  claim every at, learner in old @learners {
    @learners[at].final_answers()
      == if learner.id != sent.id or learner.final_answers().is_prefix_of(sent.answers) {
        learner.final_answers()
      } else {
        sent.answers
      }
  }

  at = @index_of(sent.id) else return
  known = @learners[at]
  is_agreed = sent.answers.starts_with(known.final_answers())
  final_count = if is_agreed { known.final_count } else { sent.answers.size }
  @learners[at] = Learner { ..known, answers: sent.answers, final_count }
}

// Someone always has to be answering, so the only learner gives way to a new one with `spare_id`.
pub fn Roster.remove(edit self, id: Int, spare_id: Int) {
  claim every learner in old @learners { learner.id == id or @learners.has(learner) }
  claim if spare_id != id { not @learners.any(learner => learner.id == id) }
  claim if old @current().id != id { @current() == old @current() }
  claim every learner in @learners { (old @learners).has(learner) or learner.answers.is_empty() }

  at = @index_of(id) else return
  if @learners.size == 1 {
    self = Roster(spare_id)
  } else {
    _ = @learners.remove(at)
    if @current_index >= max(at, 1) { @current_index -= 1 }
  }
}

// A listener can only tell learners apart by name, so a second Ada becomes "Ada (2)".
fn free_name(wanted: Str, taken: [Learner]) -> Text {
  keys = Set.of(taken.map(learner => unicode.name_key(learner.name)))
  var name: Text = unicode.trim(wanted), number = 1
  while keys.has(unicode.name_key(name)) {
    number += 1
    name = "{unicode.trim(wanted)} ({number})"
  }

  name
}
