import json
import test_tabs { BrowserTab, css, open_tab }
import ../helpers {
  add_learner, add_pasted, answer_survey, asked, heard, open_with, pair_rows, save_table, text_of,
  three_levels,
}
import ../rules/presets { Preset }

with test_tabs

// Two of three learners expect "not" first, one expects "squared" first, and a fourth says nothing.
fn open_report() -> BrowserTab {
  tab = open_with("language: Tiny\nprefix: negative\npostfix: squared\nprefix: not, await")
  answer_survey(tab, ["(negative y) squared", "(not y) squared", "await (y squared)"])
  add_learner(tab, "Ada")
  answer_survey(tab, ["negative (y squared)", "not (y squared)", "await (y squared)"])
  add_learner(tab, "Silent")
  add_learner(tab, "Ben")
  answer_survey(tab, ["(not y) squared"])
  tab.click("Surprises")
  tab
}

test "with no answers, the report says so" {
  expect open_tab("/?screen=surprises")
    .is_visible("Nobody has answered a question about this table yet.")
}

test "the report lists the pairs that surprised most, with every count" {
  tab = open_report()
  expect tab.texts(css(".stats dd")) == ["3", "3", "2"]
  expect tab.texts(css(".surprises h3, .surprises p")) == [
    "In the table, “squared” goes before “not”.",
    "Surprised 2 of 3 learners asked.",
    "In “not y squared”, 2 expected “not y” first.",
    "In the table, “negative” goes before “squared”.",
    "Surprised 1 of 3 learners asked. Not sure: 1.",
    "In “negative y squared”, 1 expected “y squared” first.",
  ]
  expect (tab.attribute(css("li:first-child .surprised"), "style") else "").contains("66%")
  expect (tab.attribute(css("li:last-child .unsure"), "style") else "").contains("33%")
  expect pair_rows(tab) == [
    "“squared” goes before “not” 2 0 1",
    "“negative” goes before “squared” 1 1 1",
    "“squared” goes before “await” 0 1 2",
  ]
}

test "the drill doesn't take a surprise out of the report" {
  tab = open_report()
  tab.click("Drill")
  while tab.count(css("#expression")) == 1 {
    tab.press(if text_of(tab, "#expression") == "negative y squared" { "1" } else { "2" })
    tab.click("Next")
  }

  tab.click("Surprises")
  expect text_of(tab, "li:first-child .tally p")
    == "Surprised 2 of 3 learners asked. Since settled in the drill: 1."
}

test "the list can be copied as text" {
  tab = open_report()
  tab.click("Copy this list as text")
  expect heard(tab) == "Copied."
  expect (tab.copied() else "").lines()[2..4]
    == ["1. In the table, “squared” goes before “not”.", "Surprised 2 of 3 learners asked."]
}

test "only the ten most surprising pairs are listed, and the rest are in the table" {
  tab = open_with("postfix: first\n" + List.filled_by(11, n => "prefix: op{n}").join("\n"))
  for _ in 0..11 { tab.press("1") }
  tab.click("Surprises")
  expect tab.texts(css(".surprises h3"))
    == List.filled_by(10, n => "In the table, “first” goes before “op{10 - n}”.")
  expect tab.count(css("tbody tr")) == 11
}

test "every pair that's been asked can be reached, even one that nobody was sure of" {
  set_time_limit(120s)
  (before, after) = (List.filled_by(8, n => "pre{n}"), List.filled_by(7, n => "post{n}"))
  tab = open_with("prefix: {before.join(", ")}\npostfix: {after.join(", ")}")
  answer_survey(tab, [])
  tab.click("Surprises")
  expect tab.texts(css(".stats dd")) == ["1", "56", "0"]
  var rows = tab.texts(css("tbody tr"))
  while tab.is_enabled("Next page") {
    tab.click("Next page")
    rows += tab.texts(css("tbody tr"))
  }

  expect rows.sorted() == before.flat_map(a => after.map(b => "“{a}” goes before “{b}” 0 1 0"))
}

// Ada wasn't sure one way round, and missed a run of "plus" last. `between` is her other answers.
fn open_with_ada(between: [Text]) -> BrowserTab {
  tab = open_with("left: times\nleft: plus")
  tab.click("Learners")
  header = "Answers from: Ada\nLearner number: 7\nx plus y times z: not sure"
  add_pasted(tab, "{header}\n{between.join("\n")}\nx plus y plus z: y plus z")
  tab
}

const drilled = "x plus y times z: y times z"
const slip = "x times y plus z: y plus z"

test "a sent answer that came after its pair's drill is left out of the report, and only of that" {
  tab = open_with_ada([drilled, slip])
  expect pair_rows(tab)
    == ["a run of “plus” goes left to right 1 0 0", "“times” goes before “plus” 0 1 0"]
  expect text_of(tab, ".surprises h3") == "In the table, a run of “plus” goes left to right."
  tab.click("Learners")
  expect tab.texts(css(".roster small"))[1] == "3 of 4 questions answered"
  for target in ["Switch to Ada", "Ranking"] { tab.click(target) }
  expect tab.is_visible("You: “times” is level with “plus”, right to left.")
  expect tab.is_visible("Drill 2 pairs")
}

test "the same answer counts if it came before the drill" {
  expect pair_rows(open_with_ada([slip, drilled])).has("“times” goes before “plus” 1 0 0")
}

test "a slip after the drill isn't among what a surprised learner expected" {
  tab = open_with("left: times\nleft: plus")
  first = asked(tab)
  (wrong, mirror_wrong) = if first == "x plus y times z" { ("1", "2") } else { ("2", "1") }
  tab.press(wrong)
  tab.click("Drill")
  tab.press("3")
  tab.click("Questions")
  while tab.count(css("#expression")) == 1 {
    is_mirror = asked(tab).contains("plus") and asked(tab).contains("times")
    tab.press(if is_mirror { mirror_wrong } else { "1" })
  }

  for target in ["Surprises", "Copy this list as text"] { tab.click(target) }
  expected = tab.texts(css(".surprises .muted"))
  expect expected.size == 1 and expected[0].starts_with("In “{first}”, 1 expected")
  expect (tab.copied() else "").lines()[3..].join("\n")
    == "Surprised 1 of 1 learner asked.\n{expected[0]}"
}

test "the round's pairs are listed before anybody has answered, and only if there's a round" {
  tab = open_with(three_levels)
  tab.click("Surprises")
  expect text_of(tab, "#finished") == "0 learners have finished the round."
  expect pair_rows(tab, within: "#round")
    == ["“times” goes before “plus” 0 0 0", "“plus” goes before “equals” 0 0 0"]
  expect tab.is_visible("Nobody has answered a question about this table yet.")
  tab.store(:local, "table", `"left: times"`)
  expect tab.count(css("#round")) == 0
}

const ada_and_ben = """
  Answers from: Ada
  Learner number: 7
  x times y plus z: x times y
  x plus y times z: x plus y
  x plus y equals z: x plus y
  x equals y plus z: not sure
  Answers from: Ben
  Learner number: 8
  x plus y times z: y times z
  x minus y equals z: y equals z
  """

fn open_with_ada_and_ben(table: Str) -> BrowserTab {
  tab = open_with(table)
  tab.click("Learners")
  add_pasted(tab, ada_and_ben)
  tab
}

test "the round has its own counts, which follow the table, and can be copied" {
  tab = open_with_ada_and_ben(three_levels)
  expect tab.texts(css(".roster small"))[2]
    == "2 of 25 questions answered, and 1 of 4 in the short round"
  tab.click("Surprises")
  (times, equals) = ("“times” goes before “plus”", "“plus” goes before “equals”")
  expect text_of(tab, "#finished") == "1 learner has finished the round."
  expect pair_rows(tab, within: "#round") == ["{times} 1 0 1", "{equals} 0 1 0"]
  expect tab.texts(css(".surprises h3"))
    == ["In the table, “minus” goes before “equals”.", "In the table, {times}."]
  tab.click("Copy the short round as text")
  expect tab.copied() == """
    The short round in your language
    1 learner has finished the round.

    1. In the table, “times” goes before “plus”.
    Surprised: 1. Not sure: 0. Agreed: 1.

    2. In the table, “plus” goes before “equals”.
    Surprised: 0. Not sure: 1. Agreed: 0.

    """

  tab.click("Table")
  save_table(tab, "{three_levels}\nask: plus")
  tab.click("Surprises")
  expect text_of(tab, "#finished") == "0 learners have finished the round."
  expect pair_rows(tab, within: "#round")
    == ["{times} 1 0 1", "a run of “plus” goes left to right 0 0 0", "{equals} 0 1 0"]
}

test "a round changes nothing at Ranking, at Drill or in the rest of Surprises" {
  tab = open_with_ada_and_ben(three_levels)
  tab.click(each("Switch to Ada", "Switch to Ben"))
  for screen in ["Ranking", "Drill", "Surprises"] {
    tab.store(:local, "table", json.quote(three_levels))
    tab.click(screen)
    with_round = text_of(tab, "main > :not(#round)")
    tab.store(:local, "table", json.quote(three_levels.replace("round: levels", "")))
    expect text_of(tab, "main > *") == with_round
  }
}

test "Rows per page stays, with the focus, when every pair fits on one page" {
  set_time_limit(120s)
  tab = open_with(Preset.c.text)
  for _ in 0..72 { tab.press("1") }
  tab.click("Surprises")
  for (size, shown) in [("50", 44), ("25", 25)] {
    tab.type("Rows per page", size)
    expect tab.count(css("tbody tr")) == shown
    expect tab.is_visible("Rows per page") and tab.is_focused("Rows per page")
  }
}

// It has two pairs for each prefix operator, and they're all in the round.
fn table_with(prefixes: [Text]) -> Text {
  names = prefixes.join(", ")
  "prefix: {names}\npostfix: one, two\nask: {names}, one, two"
}

test "a long list's size control keeps the focus at every size, even once the list is short" {
  set_time_limit(120s)
  list = each("#round", "[aria-labelledby=pairs-heading]")
  prefixes = List.filled_by(each(13, 25, 51), n => "op{n}")
  answers = prefixes.map(name => "{name} y one: not sure\n{name} y two: not sure\n").join("")
  tab = open_with(table_with(prefixes))
  tab.click("Learners")
  add_pasted(tab, "Answers from: Ada\nLearner number: 7\n{answers}")
  tab.click("Surprises")
  control = css("{list} > :not(.card) select")
  sizes = tab.texts(css("{list} > :not(.card) option"))
  expect sizes.size > 1
  for kept in [prefixes.size, 10] {
    tab.store(:local, "table", json.quote(table_with(prefixes[..kept])))
    for size in sizes + sizes.reversed() {
      tab.type(control, size)
      expect tab.count(control) == 1 and tab.is_focused(control) and tab.value(control) == size
      expect some(tab.count(css("{list} tbody tr"))) == size.to_int().map(it => min(it, 2 * kept))
    }
  }
}
