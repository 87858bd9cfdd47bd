// What the page keeps in the browser: the table, and everyone's answers.
import storage
import tab
import ./rules/answer { Answer }
import ./rules/presets { Preset }
import ./rules/question { Question, Side }
import ./rules/roster { Learner, Merge, Roster, Stage }
import ./rules/round { Plan }
import ./rules/table_text

// The two are saved apart, so that a table that can't be read doesn't cost anyone their answers.
live table_slot = storage.slot<Text>("table", Preset.sprout.text)

var empty_roster = Roster(new_id())
live roster_slot = storage.slot("learners", @empty_roster)

pub live table_source = @table_slot.value
pub live plan = plan_or_default(@table_slot.value)
pub live table = @plan.table
pub live learners = @roster_slot.value.learners
pub live learner = @roster_slot.value.current()

// What the browser had no room for is still used until the page is closed, and the next save
// includes it.
pub live is_table_stored = not @table_slot.has_failed
pub live are_answers_stored = not @roster_slot.has_failed

// A hidden tab may be frozen, and then misses what the others save.
task catch_up {
  run while tab.visible

  @table_slot.read_again()
  @roster_slot.read_again()
}

fn plan_or_default(text: Str) -> Plan {
  table_text.reopen(text) catch _ {
    table_text.read(Preset.sprout.text) catch _ { panic("a preset is a valid table") }
  }
}

// Fails with the table's problem, and saves nothing, if it has one.
pub fn set_table(text: Str) {
  _ = table_text.read(text)
  @table_slot.set(text)
}

// Takes the table from a link. Answers about another language mustn't count for it.
pub fn accept_table(text: Str) {
  offered = table_text.reopen(text).table
  @table_slot.read_again()
  if not offered.is_same_language(@table) {
    id = new_id()
    @roster_slot.change(roster => roster.start_afresh(id))
  }

  @table_slot.set(text)
}

fn new_id() -> Int { Random.below(1_000_000_000_000) }

// Returns false if another tab has made the question out of date.
pub fn record(question: Question, chosen: Side?, stage: Stage) -> Bool {
  id = @learner.id
  @roster_slot.change(roster => roster.record(id, Answer.to(question, chosen), stage))
}

// Returns false if there's none that can be taken back.
pub fn take_back_answer() -> Bool {
  id = @learner.id
  @roster_slot.change(roster => roster.take_back_answer(id))
}

pub fn keep_going() {
  id = @learner.id
  @roster_slot.change(roster => roster.keep_going(id))
}

pub fn make_answers_final() {
  id = @learner.id
  @roster_slot.change(roster => roster.make_final(id))
}

pub fn select_learner(id: Int) { @roster_slot.change(roster => roster.select(id)) }

pub fn rename_learner(id: Int, name: Str) { @roster_slot.change(roster => roster.rename(id, name)) }

// The new learner becomes the one who's answering.
pub fn add_learner(name: Str) {
  id = new_id()
  @roster_slot.change(roster => {
    roster.add(Learner { id, name })
    roster.select(id)
  })
}

pub fn remove_learner(id: Int) {
  spare_id = new_id()
  @roster_slot.change(roster => roster.remove(id, spare_id))
}

pub fn merge_learner(sent: Learner) -> Merge { @roster_slot.change(roster => roster.merge(sent)) }

// They're added again if another tab has deleted them in the meantime.
pub fn replace_answers(sent: Learner) {
  @roster_slot.change(roster => {
    roster.add(sent)
    roster.replace_answers(sent)
  })
}
