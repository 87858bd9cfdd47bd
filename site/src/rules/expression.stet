// An expression in words: reading one that's typed, and saying how it groups.
import ./grouping { Grouping, is_joined_up }
import ./operators { Entry, Table }
import ./words

// This is more than anyone can follow by ear, and keeps a grouping shallow enough to recurse on.
pub const max_operators = 100

// Each operator stands between two neighbors in `values`. One of those is empty where the operator
// takes no value, so "not x" has the values "" and "x".
pub data Expression { operators: List<Entry>, values: List<Text> }
  where values.size == operators.size + 1

pub type Mistake =
  | brackets
  | value_needed(before: Text)
  | operator_needed(before: Text)
  | unknown_symbol(Text)
  | part_of_a_name(Text)
  | unfinished
  | too_long

// An operator may be given by its name or by its symbol. Any other word is a value.
pub fn read(table: Table, text: Str) -> Expression {
  claim if succeeds {
    every entry in result.operators { table.entries.has(entry) }
  }

  claim if succeeds { is_joined_up(result.operators) }

  if text.has('(') or text.has(')') { fail Mistake.brackets }
  typed = words.split(text)
  var operators = List<Entry>(), values: List<Text> = [""], is_value_due = true, at = 0
  while at < typed.size {
    invariant if operators.last() is some(last) and last.kind == :postfix { not is_value_due }

    if operator_at(table, typed[at..], is_prefix: is_value_due) is some((entry, size)) {
      if operators.size == max_operators { fail Mistake.too_long }
      operators.push(entry)
      values.push("")
      is_value_due = entry.operator().takes_right_value()
      at += size
    } else {
      check_value(table, typed[at..], is_value_due)
      values[operators.size] = typed[at]
      is_value_due = false
      at += 1
    }
  }

  if is_value_due { fail Mistake.unfinished }
  Expression { operators, values }
}

// The operator that `rest` begins with, and how many words it takes. A table has no name that could
// also be heard as two, so where several match, only the longest can make sense.
fn operator_at(table: Table, rest: [Text], is_prefix: Bool) -> (Entry, Int)? {
  claim if result is some((entry, _)) {
    table.entries.has(entry) and (entry.kind == :prefix) == is_prefix
  }

  var longest: (Entry, Int)? = none
  for entry in table.entries {
    if (entry.kind == :prefix) != is_prefix { continue }
    if entry.symbol == rest[0] { return (entry, 1) }
    name = words.split(entry.name)
    if rest.starts_with(name) and name.size > (longest?.1 else 0) { longest = (entry, name.size) }
  }

  longest
}

fn check_value(table: Table, rest: [Text], is_value_due: Bool) {
  word = rest[0]
  if operator_at(table, rest, is_prefix: not is_value_due) is some((entry, _)) {
    if is_value_due { fail Mistake.value_needed(entry.name) }
    fail Mistake.operator_needed(entry.name)
  }

  if words.is_symbol(word) { fail Mistake.unknown_symbol(word) }
  if table.entries.any(it => words.split(it.name).has(word)) { fail Mistake.part_of_a_name(word) }
  if not is_value_due { fail Mistake.operator_needed(word) }
}

pub fn Mistake.message(self) -> Text {
  match self {
    :brackets => "Leave out the brackets, and the table will put them in."
    :value_needed(next) => "A value has to come before “{next}”."
    :operator_needed(next) => "An operator that joins two values has to come before “{next}”."
    :unknown_symbol(symbol) => "No operator has the symbol {symbol}. Put spaces between symbols."
    :part_of_a_name(word) => "“{word}” is only part of an operator’s name."
    :unfinished => "The expression needs a value at its end."
    :too_long => "An expression can have up to {max_operators} operators."
  }
}

pub fn Expression.spoken(self) -> Text { @written_with(entry => entry.name) }

// An operator that has no symbol keeps its name.
pub fn Expression.in_code(self) -> Text { @written_with(entry => entry.symbol else entry.name) }

fn Expression.written_with(self, word_for: fn(Entry) -> Text) -> Text {
  var parts = [@values[0]].list()
  for at, entry in @operators { parts += [word_for(entry), @values[at + 1]] }
  phrase(parts)
}

fn phrase(parts: [Text]) -> Text { parts.filter(part => not part.is_empty()).join(" ") }

// The expression with brackets round each part, as in "x plus (y times z)".
pub fn Expression.bracketed(self) -> Text {
  var values = @values.reversed()
  brackets_for(grouping.group(@operators), edit values)
}

// `values` has the values that haven't been written yet, with the next one last.
fn brackets_for(part: Grouping, edit values: List<Text>, is_inner: Bool = false) -> Text {
  :node(left, entry, right) = part else return next_value(edit values)
  before = brackets_for(left, edit values, is_inner: true)
  text = phrase([before, entry.name, brackets_for(right, edit values, is_inner: true)])
  if is_inner { "({text})" } else { text }
}

// The same grouping for a listener, whose screen reader may skip brackets. It has a step for each
// operator, such as "y times z" and then "x plus result 1".
pub fn Expression.steps(self) -> List<Text> {
  var values = @values.reversed(), steps = List<Text>()
  _ = add_steps(grouping.group(@operators), edit values, edit steps)
  steps
}

// Returns what later steps call this part.
fn add_steps(part: Grouping, edit values: List<Text>, edit steps: List<Text>) -> Text {
  :node(left, entry, right) = part else return next_value(edit values)
  before = add_steps(left, edit values, edit steps)
  after = add_steps(right, edit values, edit steps)
  steps.push(phrase([before, entry.name, after]))
  "result {steps.size}"
}

fn next_value(edit values: List<Text>) -> Text {
  values.pop() else panic("a grouping has a leaf for each value")
}
