// What the page says once it has been given answers to add.
import ./sent_copy { Contents, Problem }

const not_stored = "Not saved. This browser couldn’t store these answers, so keep the copy. They only count until the page is closed."

pub type Source = pasted | file(name: Text)

// What became of one copy. It's `kept` if the answers that were here were chosen over it, and
// `passed_over` if a less quoted copy has corrected it.
pub type Fate = added(answer_count: Int) | updated | unchanged | replaced | kept | passed_over

// One that `needs_storage` is only true if the answers are then stored.
data Remark { text: Text, needs_storage: Bool = false }

// In a retry after a save that failed, the page may have a copy's answers already.
pub type Outcome {
  is_retry: Bool,
  remarks: List<Remark> = [],
  warnings: List<Text> = [],
  has_refusal: Bool = false,
}

pub fn Outcome.new(is_retry: Bool) -> Outcome { Outcome { is_retry } }

pub fn Outcome.add_fate(edit self, name: Str, fate: Fate) {
  text = match fate {
    :added(count) => "Added {name}, with {count.with_noun("answer", "answers")}."
    :updated => "Updated {name}."
    :unchanged if @is_retry => "Saved the answers from {name}."
    :unchanged => "There’s nothing new from {name}."
    :replaced => "Replaced the answers from {name}."
    :kept => "Kept the answers from {name} that were here."
    :passed_over => "Passed over a quoted copy from {name}."
  }

  @remarks.push(Remark { text, needs_storage: fate != :passed_over })
}

pub fn Outcome.add_refusal(edit self, source: Source, problem: Problem) {
  opening = if source is :file(name) { "{name}:" } else { "Nothing was added." }
  @remarks.push(Remark { text: "{opening} {problem.message()}" })
  @has_refusal = true
}

pub fn Outcome.add_any_warning(edit self, source: Source, contents: Contents) {
  warning = contents.warning() else return
  @warnings.push(if source is :file(name) { "{name}: {warning}" } else { warning })
}

// Whether some text was refused or warned of, so that it may have answers that are still to add.
pub fn Outcome.may_lack_answers(self) -> Bool { @has_refusal or not @warnings.is_empty() }

pub fn Outcome.text(self, is_stored: Bool) -> Text {
  said = @remarks.filter(it => is_stored or not it.needs_storage).map(it => it.text)
  opening: List<Text> = if said.size < @remarks.size { [not_stored] } else { [] }
  (opening + said + @warnings).join(" ")
}
