// A language's operators, and the table that says which of two goes first.
import json { Json }
import unicode

// Where an operator stands: before its value, between two values, or after its value.
pub type Position = prefix | infix | postfix
pub Position is Json

// What one level of a table holds. The infix operators of a level are worked out from the left or
// from the right.
pub table Kind | position: Position {
  left         | :infix
  right        | :infix
  prefix       | :prefix
  postfix      | :postfix
}

// An operator as a learner meets it, with no hint of its level.
pub data Operator { name: Text, position: Position }
pub Operator is Json

pub fn Operator.takes_left_value(self) -> Bool { @position != :prefix }
pub fn Operator.takes_right_value(self) -> Bool { @position != :postfix }

// An operator's place in a table. The lowest level goes first.
pub data Entry { name: Text, symbol: Text? = none, kind: Kind, level: Int }

pub fn Entry.operator(self) -> Operator { Operator { name: @name, position: @kind.position } }

// Whether `left` goes before `right`, where it's written to the left of it in an expression.
pub fn goes_first(left: Entry, right: Entry) -> Bool {
  spec both_want_the_value = left.kind != :postfix and right.kind != :prefix
  claim if both_want_the_value and left.level < right.level { result }
  claim if both_want_the_value and left.level > right.level { not result }
  claim if left.level == right.level and left.kind == :left and right.kind == :left { result }
  claim if left.level == right.level and left.kind == :right { not result }

  // In "x power negative y", power has nothing to work on until negative is done.
  if right.kind == :prefix { return false }
  if left.kind == :postfix { return true }
  if left.level == right.level { left.kind == :left } else { left.level < right.level }
}

pub type Table { pub readonly language: Text, pub readonly entries: List<Entry> }
  // No operator has two places, and no level runs in two directions.
  claim every later in 0..@entries.size {
    every earlier in 0..later { can_share_a_table(@entries[earlier], @entries[later]) }
  }

fn can_share_a_table(a: Entry, b: Entry) -> Bool {
  a.name != b.name and (a.level != b.level or a.kind == b.kind)
}

pub fn Table.new(language: Str) -> Table { Table { language, entries: [] } }

pub fn Table.rename(edit self, language: Str) { @language = language }

// Only a name tells one language from another, so a table with the same name is a revision.
pub fn Table.is_same_language(self, other: Table) -> Bool {
  unicode.name_key(@language) == unicode.name_key(other.language)
}

// Returns false, and adds nothing, if the name is taken or the level holds another kind.
pub fn Table.add(edit self, entry: Entry) -> Bool {
  spec is_new = every other in old @entries { other.name != entry.name }
  spec fits = every other in old @entries { other.level != entry.level or other.kind == entry.kind }
  claim result == (is_new and fits)
  claim @entries == if result { old @entries + [entry] } else { old @entries }

  if not @entries.all(other => can_share_a_table(other, entry)) { return false }
  @entries.push(entry)
  true
}

pub fn Table.operators(self) -> List<Operator> { @entries.map(entry => entry.operator()) }

// The entries of each level, from the level that goes first.
pub fn Table.levels(self) -> List<List<Entry>> {
  @entries
    .sorted_by(entry => entry.level)
    .chunks_by(entry => entry.level)
    .map(level => level.list())
}
