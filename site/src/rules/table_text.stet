// Reads a table from plain text, which has a line for each level, from the one that goes first.
// The lines that set its short round may go anywhere.
//
//     language: Sprout
//     prefix: negative -
//     left: times *, divided by /
//     ask: negative, times
import unicode
import ./operators { Entry, Kind, Table }
import ./question {
  has_a_question, left_value, middle_value, questions_in, right_value, value_names,
}
import ./round { Plan, Request }
import ./words

// The number of questions grows as the square of this, and a link can carry any table.
pub const max_operators = 60

pub fn can_be_in_a_name(word: Str) -> Bool {
  not words.is_symbol(word) and not value_names.has(word)
}

pub type Flaw =
  | unknown_kind
  | no_direction
  | no_operators
  | unnamed(symbol: Text)
  | symbol_inside_name(written: Text)
  | brackets(name: Text)
  | names_a_value(name: Text)
  | name_taken(name: Text)
  | symbol_taken(symbol: Text, by: Text)
  | heard_two_ways(name: Text, first: Text, second: Text)
  | too_many
  | nothing_to_ask
  | unknown_round
  | unknown_name(name: Text)
  | named_twice(name: Text)
  | takes_no_pair(Request)

// Lines count from 1. A flaw of the whole table has no line.
pub data Problem { line: Int?, flaw: Flaw }

// Names are checked as a listener gets them, to whom an underscore may be a space.
fn as_heard(name: Str) -> Text { name.replace("_", " ").words().list().join(" ") }

type Underscores = as_spaces | unchecked

pub fn read(text: Str) -> Plan { read_with(text, underscores: :as_spaces) }

// Reads a table that has been saved, or put in a link. Its underscores may never have been checked,
// and it has to open all the same, since there may be answers about it.
pub fn reopen(text: Str) -> Plan { read_with(text, underscores: :unchecked) }

// An operator as it's written on a line. The checks on its name go by `heard`.
data Written { entry: Entry, heard: Text, line: Int }

// The levels that have been read so far.
data Draft { underscores: Underscores, table: Table, written: List<Written> = [] }

// A line that sets the round. It's read last, since it may name operators that come after it.
data RoundLine { number: Int, is_ask: Bool, rest: Text }

fn read_with(text: Str, underscores: Underscores) -> Plan {
  var draft = Draft { underscores, table: Table("your language") }, round_lines = List<RoundLine>()
  for index, line in text.lines() {
    if words.split(line).is_empty() { continue }
    (label, rest) = line.cut(':')
    word = unicode.name_key(label)
    if word == "language" {
      name = unicode.trim(rest else "")
      if not name.is_empty() { draft.table.rename(name) }
      continue
    }

    if word is "round" | "ask" {
      round_lines.push(RoundLine { number: index + 1, is_ask: word == "ask", rest: rest else "" })
      continue
    }

    draft.add_level(label, rest else "", line: index + 1) catch flaw {
      fail Problem { line: index + 1, flaw }
    }
  }

  for operator in draft.written {
    flaw = second_reading(operator, among: draft.written) else continue
    fail Problem { line: operator.line, flaw }
  }

  plan = read_round(draft.table, round_lines)
  if not has_a_question(draft.table) { fail Problem { line: none, flaw: :nothing_to_ask } }
  plan
}

fn read_round(table: Table, lines: [RoundLine]) -> Plan {
  var requests = List<Request>()
  for line in lines {
    request = read_request(table, line) catch flaw { fail Problem { line: line.number, flaw } }
    requests.push(request)
  }

  plan = Plan(table, requests)
  for at, request in requests {
    if not plan.round.any(pair => request.takes(table, pair)) {
      fail Problem { line: lines[at].number, flaw: :takes_no_pair(request) }
    }
  }

  plan
}

// Its names match as they're heard, even in a table that's reopened, or it would lose its round.
fn read_request(table: Table, line: RoundLine) -> Request {
  if not line.is_ask {
    if words.split(line.rest) != ["levels"] { fail Flaw.unknown_round }
    return :levels
  }

  var names = List<Text>()
  for part in split_at_commas(line.rest) {
    name = words.tidy(part)
    wanted = as_heard(name)
    entry = table.entries.first_where(it => as_heard(it.name) == wanted)
      else fail Flaw.unknown_name(part.trim())

    if names.has(entry.name) { fail Flaw.named_twice(name) }
    names.push(entry.name)
  }

  :ask(names)
}

fn split_at_commas(operators: Str) -> List<Str> {
  written = operators.split(',').list().filter(part => not words.split(part).is_empty())
  if written.is_empty() { fail Flaw.no_operators }
  written
}

fn Draft.add_level(edit self, label: Str, operators: Str, line: Int) {
  kind = read_kind(label)
  level = (@table.entries.last()?.level else 0) + 1
  for part in split_at_commas(operators) {
    (entry, heard) = @read_entry(part.trim(), kind, level)
    if @table.entries.size == max_operators { fail Flaw.too_many }
    if @written.any(other => other.heard == heard) { fail Flaw.name_taken(entry.name) }
    check_symbol(@table, entry)
    if not @table.add(entry) { panic("a new name on a level of its own kind always fits") }
    @written.push(Written { entry, heard, line })
  }
}

fn read_kind(label: Str) -> Kind {
  word = unicode.name_key(label)
  if word is "none" | "nonassoc" | "infix" { fail Flaw.no_direction }
  Kind.from_name(word) else fail Flaw.unknown_kind
}

// Returns the entry, and its name as it's checked.
fn Draft.read_entry(self, text: Str, kind: Kind, level: Int) -> (Entry, Text) {
  var parts = words.split(text)
  symbol = if words.is_symbol(parts[parts.size - 1]) { parts.pop() } else { none }
  name = parts.join(" ")
  heard = if @underscores == :as_spaces { as_heard(name) } else { name }
  if heard.is_empty() { fail Flaw.unnamed(text) }
  if parts.any(part => words.is_symbol(part)) { fail Flaw.symbol_inside_name(text) }
  if heard.words().list().any(word => value_names.has(word)) { fail Flaw.names_a_value(name) }
  if text.has('(') or text.has(')') { fail Flaw.brackets(name) }
  (Entry { name, symbol, kind, level }, heard)
}

// A prefix operator comes where a value is due, and the others come after a value. Two operators
// can only be mistaken for each other if they come in the same place.
fn come_in_one_place(a: Entry, b: Entry) -> Bool { (a.kind == :prefix) == (b.kind == :prefix) }

fn check_symbol(table: Table, entry: Entry) {
  symbol = entry.symbol else return
  for other in table.entries {
    if other.symbol == symbol and come_in_one_place(other, entry) {
      fail Flaw.symbol_taken(symbol, other.name)
    }
  }
}

// Finds two operators that, said one after the other, could be taken for `operator`. With "is",
// "not" and "is not" in one table, "x is not y" would have two groupings.
fn second_reading(operator: Written, among: [Written]) -> Flaw? {
  whole = "{operator.heard} "
  for first in among {
    if not come_in_one_place(first.entry, operator.entry) { continue }
    rest = whole.strip_prefix("{first.heard} ") else continue
    if rest.is_empty() { continue }
    for second in among {
      can_follow = first.entry.operator().takes_right_value() == (second.entry.kind == :prefix)
      next = "{second.heard} "
      if can_follow and (rest.starts_with(next) or next.starts_with(rest)) {
        return :heard_two_ways(operator.entry.name, first.entry.name, second.entry.name)
      }
    }
  }

  none
}

// Designers are told of `round: levels` if their table has more questions than this.
const many_questions = 40

// How many questions `round: levels` would take, if it's worth suggesting and could be saved.
pub fn suggested_round_size(text: Str) -> Int? {
  plan = read(text) catch _ { return none }
  if plan.has_round() or questions_in(plan.table).size <= many_questions { return none }
  suggested = read("{text}\nround: levels") catch _ { return none }
  suggested.round_questions().size
}

pub fn Problem.message(self) -> Text {
  if @line is some(line) { "Line {line}: {explain(@flaw)}" } else { explain(@flaw) }
}

fn explain(flaw: Flaw) -> Text {
  match flaw {
    :unknown_kind => "begin the line with left, right, prefix or postfix, and then a colon."
    :no_direction =>
      "choose left or right, or two of these operators in a row would have no single grouping."
    :no_operators => "name at least one operator after the colon."
    :unnamed(symbol) => "{symbol} needs a spoken name before it, as in “plus +”."
    :symbol_inside_name(written) => "in “{written}”, write the name in plain words and its symbol last. Commas go between operators."
    :brackets(name) => "write the symbol for “{name}” without round brackets."
    :names_a_value(name) => "rename “{name}”, since {left_value}, {middle_value} and {right_value} are the values in every question."
    :name_taken(name) => "“{name}” is already in the table. Give each operator a name of its own."
    :symbol_taken(symbol, other) => "the symbol {symbol} already stands for “{other}”."
    :heard_two_ways(name, first, second) =>
      "“{name}” could be heard as “{first}” followed by “{second}”. Rename one of them."
    :too_many => "a table can have up to {max_operators} operators."
    :nothing_to_ask => "There’s nothing to ask yet. Add a line such as “left: plus, minus”."
    :unknown_round => "only “levels” can follow “round:”. To pick operators, use “ask:”."
    :unknown_name(name) => "no operator in the table is named “{name}”."
    :named_twice(name) => "“{name}” is named twice. For a run of it, give it a line of its own."
    :takes_no_pair(:levels) =>
      "this takes no pair, since it needs two levels that can meet, or a right level."
    :takes_no_pair(:ask(_)) =>
      "this takes no pair, since two prefix operators never meet, nor do two postfix ones."
  }
}
