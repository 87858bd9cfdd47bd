import ./helpers { answers_of, table_of }

const sample = "prefix: negative\nleft: times\nleft: plus, minus\nprefix: not"

fn believed(lines: [Text]) -> List<Text> {
  table = table_of(sample)
  beliefs_in(answers_of(table, lines), table).map(it => describe(it.pair, it.order))
}

test "two infix operators are only ordered once they've been asked both ways round" {
  expect believed(["(x plus y) times z"]) == []
  expect believed(["(x plus y) times z", "x times (y plus z)"]) == ["“plus” goes before “times”"]
  expect believed(["x plus (y times z)", "(x times y) plus z"]) == ["“times” goes before “plus”"]
  expect believed(["(x plus y) times z", "(x times y) plus z"])
    == ["“times” is level with “plus”, left to right"]
  expect believed(["x plus (y times z)", "x times (y plus z)"])
    == ["“times” is level with “plus”, right to left"]
}

test "a pair that has one question needs one answer" {
  expect believed(["negative (y times z)", "(not y) plus z", "x minus (y minus z)"]) == [
    "“times” goes before “negative”",
    "“not” goes before “plus”",
    "a run of “minus” goes right to left",
  ]
}

test "nothing is believed by inference" {
  expect believed([
    "(negative y) times z",
    "not (y times z)",
    "x plus (y times z)",
    "(x times y) plus z",
  ])
    == ["“negative” goes before “times”", "“times” goes before “plus”", "“times” goes before “not”"]
}

test "the latest answer counts, and 'not sure' withdraws a belief" {
  expect believed(["(not y) plus z", "not (y plus z)"]) == ["“plus” goes before “not”"]
  expect believed(["(not y) plus z", "not y plus z"]) == []
}

test "an answer about an operator doesn't count once that operator stands elsewhere" {
  answers = answers_of(table_of("prefix: minus\nleft: times"), ["(minus y) times z"])
  expect beliefs_in(answers, table_of("postfix: minus\nleft: times")) == []
}

test "the table's own order is told by its levels and their directions" {
  table = table_of("right: power\nprefix: negative\nleft: plus, minus")
  expect pairs_in(table).map(pair => describe(pair, table_order(pair))) == [
    "a run of “power” goes right to left",
    "“power” goes before “negative”",
    "“power” goes before “plus”",
    "“power” goes before “minus”",
    "“negative” goes before “plus”",
    "“negative” goes before “minus”",
    "a run of “plus” goes left to right",
    "“plus” is level with “minus”, left to right",
    "a run of “minus” goes left to right",
  ]
}
