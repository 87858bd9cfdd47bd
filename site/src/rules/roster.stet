// The learners whose answers this browser holds, and which of them is answering.
import json { Json }
import ./answer { Answer }

// The id is random. It tells apart learners who share a name, and shuffles their questions.
pub data Learner { key id: Int, name: Text, answers: List<Answer> = [] }
pub Learner is Json

pub type Roster { pub readonly learners: List<Learner>, current_index: Int }
  claim 0 <= @current_index < @learners.size
  // allow(slow-guard): each learner is added by hand, so there are few.
  claim every later in 0..@learners.size {
    every earlier in 0..later { @learners[earlier].id != @learners[later].id }
  }

pub Roster is Json

pub fn Roster.new(first_id: Int) -> Roster {
  Roster { learners: [Learner { id: first_id, name: "Learner 1" }], current_index: 0 }
}

pub fn Roster.current(self) -> read Learner { @learners[@current_index] }

// Changes name their learner by id, since another tab may have switched to someone else.
fn Roster.index_of(self, id: Int) -> Int? { @learners.find_where(learner => learner.id == id) }

pub fn Roster.record(edit self, id: Int, answer: Answer) {
  // An answer goes to the learner who gave it, and to nobody else.
  claim @learners.size == old @learners.size
  claim every at, learner in old @learners {
    @learners[at].answers
      == if learner.id == id { learner.answers + [answer] } else { learner.answers }
  }

  at = @index_of(id) else return
  @learners[at].answers.push(answer)
}

pub fn Roster.take_back_answer(edit self, id: Int) {
  at = @index_of(id) else return
  _ = @learners[at].answers.pop()
}
