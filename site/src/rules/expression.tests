import ./operators { Kind }
import ./table_text

const sample = """
  postfix: factorial !
  right: power **
  prefix: negative -
  left: times *, divided by /
  left: plus +, minus -
  left: less than <, less than or equal to <=
  prefix: not
  left: or
  postfix: if possible ?
  """

fn parsed(text: Str) -> Expression { read(table_text.read(sample).table, text) }

test "an expression is bracketed by levels and directions" {
  expect parsed("a plus b times c minus d").bracketed() == "(a plus (b times c)) minus d"
  expect parsed("a power b power c").bracketed() == "a power (b power c)"
  expect parsed("-a ** b!").bracketed() == "negative (a power (b factorial))"
  expect parsed("a <= b or c").bracketed() == "(a less than or equal to b) or c"
  expect parsed("a").bracketed() == "a"
}

test "a late prefix or postfix operator beside an early one still has one grouping" {
  expect parsed("a times not b plus c").bracketed() == "a times (not (b plus c))"
  expect parsed("a times not b or c").bracketed() == "(a times (not b)) or c"
  expect parsed("a plus b ? times c").bracketed() == "((a plus b) if possible) times c"
}

test "an expression is said in words, in code and as steps" {
  expression = parsed("not A*b less than -c")
  expect expression.spoken() == "not a times b less than negative c"
  expect expression.in_code() == "not a * b < - c"
  expect expression.steps()
    == ["a times b", "negative c", "result 1 less than result 2", "not result 3"]
}

test "a mistake in an expression is named" {
  expect parsed("(a plus b)") fails Mistake.brackets
  expect parsed("a plus divided by b") fails Mistake.value_needed("divided by")
  expect parsed("a not b") fails Mistake.operator_needed("not")
  expect parsed("a b") fails Mistake.operator_needed("b")
  expect parsed("a *- b") fails Mistake.unknown_symbol("*-")
  expect parsed("a divided b") fails Mistake.part_of_a_name("divided")
  expect parsed("a plus") fails Mistake.unfinished
  expect parsed("") fails Mistake.unfinished
  expect parsed("a" + " power a".repeat(100)).steps().size == 100
  expect parsed("a" + " power a".repeat(101)) fails Mistake.too_long
}

// Lines up the operators that are picked into an expression, and skips any that can't come next.
fn expression_of(table: Table, picks: [u8]) -> Expression {
  var operators = List<Entry>(), values = List<Text>(), is_value_due = true
  for pick in picks.first_items(12) {
    entry = table.entries[Int(pick) % table.entries.size]
    if entry.kind == :prefix and not is_value_due { continue }
    values.push(if is_value_due and entry.kind != :prefix { "v{values.size}" } else { "" })
    operators.push(entry)
    is_value_due = entry.kind != :postfix
  }

  values.push(if is_value_due { "last" } else { "" })
  Expression { operators, values }
}

// A textbook's Pratt parser, which shares nothing with the page's way of grouping.
fn pratt(table: Table, edit tokens: List<Text>, limit: Int) -> Text {
  first = tokens.remove(0)
  var left = first
  if table.entries.first_where(it => it.name == first) is some(prefix) {
    left = "({first} {pratt(table, edit tokens, prefix.level)})"
  }

  while not tokens.is_empty() {
    next = table.entries.first_where(it => it.name == tokens[0]) else panic("not an operator")
    if next.level >= limit { break }
    _ = tokens.remove(0)
    left = match next.kind {
      :postfix => "({left} {next.name})"
      :right => "({left} {next.name} {pratt(table, edit tokens, next.level + 1)})"
      else => "({left} {next.name} {pratt(table, edit tokens, next.level)})"
    }
  }

  left
}

test "any table groups any expression as a Pratt parser does" (kinds: [Kind; 4], picks: List<u8>) {
  lines = List.filled_by(4, n => "{kinds[n].name}: first{n}, second{n}")
  table = table_text.read(lines.join("\n")).table catch _ { return }
  expression = expression_of(table, picks)
  if expression.operators.is_empty() { return }
  var tokens = words.split(expression.spoken())
  expect "({expression.bracketed()})" == pratt(table, edit tokens, limit: 99)
}

test "the steps that a listener hears are the grouping that the brackets show" (picks: List<u8>) {
  expression = expression_of(table_text.read(sample).table, picks)
  var results = List<Text>()
  for step in expression.steps() {
    var spelled_out: Text = step
    for at, earlier in reverse results {
      spelled_out = spelled_out.replace("result {at + 1}", earlier)
    }

    results.push("({spelled_out})")
  }

  expect results.size == expression.operators.size
  if results.last() is some(whole) { expect whole == "({expression.bracketed()})" }
}

test "an expression reads back the same from its words and from its symbols" (picks: List<u8>) {
  expression = expression_of(table_text.read(sample).table, picks)
  expect parsed(expression.spoken()) == expression and parsed(expression.in_code()) == expression
}

// Every way to hear `rest` as operators and values, by trying them all.
fn count_readings(table: Table, rest: [Text], is_value_due: Bool) -> Int {
  if rest.is_empty() {
    return if is_value_due { 0 } else { 1 }
  }

  if rest[0] is not "is" | "not" {
    return if is_value_due { count_readings(table, rest[1..], false) } else { 0 }
  }

  table.entries.sum(entry => {
    after = rest.strip_prefix(words.split(entry.name)) else return 0
    if (entry.kind == :prefix) != is_value_due { return 0 }
    count_readings(table, after, entry.kind != :postfix)
  })
}

// With only two words to make names from, most of these tables are close to being ambiguous.
test "under a table that's accepted, a spoken expression can be heard in only one way" {
  set_time_limit(120s)
  names = ["is", "not", "is not", "not is", "is is not"]
  kinds = ["prefix", "left", "postfix"]
  lines = kinds.flat_map(kind => names.map(name => "{kind}: {name}"))
  var accepted = 0
  for choice in choices_of_three(lines.size) {
    if not choice.is_sorted() { continue }
    table = table_text.read(choice.map(at => lines[at]).join("\n")).table catch _ { continue }
    accepted += 1
    for picks in choices_of_three(3) {
      expression = expression_of(table, picks)
      expect count_readings(table, words.split(expression.spoken()), true) == 1
      expect read(table, expression.spoken()) == expression
    }
  }

  expect accepted > 100
}

fn choices_of_three(count: Int) -> List<List<u8>> {
  List.filled_by(
    count.pow(3),
    n => [n / count / count, n / count % count, n % count].map(it => u8(it)),
  )
}
