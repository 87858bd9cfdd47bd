import test_tabs { BrowserTab, css, open_tab }
import ../helpers { add_learner, answer_survey, heard, open_with, text_of }

with test_tabs

// Two of three learners expect "not" first, one expects "squared" first, and a fourth says nothing.
fn open_report() -> BrowserTab {
  tab = open_with("language: Tiny\nprefix: negative\npostfix: squared\nprefix: not, await")
  answer_survey(tab, ["(negative y) squared", "(not y) squared", "await (y squared)"])
  add_learner(tab, "Ada")
  answer_survey(tab, ["negative (y squared)", "not (y squared)", "await (y squared)"])
  add_learner(tab, "Silent")
  add_learner(tab, "Ben")
  answer_survey(tab, ["(not y) squared"])
  tab.click("Surprises")
  tab
}

test "with no answers, the report says so" {
  expect open_tab("/?screen=surprises")
    .is_visible("Nobody has answered a question about this table yet.")
}

test "the report lists the pairs that surprised most, with every count" {
  tab = open_report()
  expect tab.texts(css(".stats dd")) == ["3", "3", "2"]
  expect tab.texts(css(".surprises h3, .surprises p")) == [
    "In the table, “squared” goes before “not”.",
    "Surprised 2 of 3 learners asked.",
    "In “not y squared”, 2 expected “not y” first.",
    "In the table, “negative” goes before “squared”.",
    "Surprised 1 of 3 learners asked. Not sure: 1.",
    "In “negative y squared”, 1 expected “y squared” first.",
  ]
  expect (tab.attribute(css("li:first-child .surprised"), "style") else "").contains("66%")
  expect (tab.attribute(css("li:last-child .unsure"), "style") else "").contains("33%")
  expect tab.texts(css("tbody td")).chunks(4).list().map(row => row.join(" ")) == [
    "“squared” goes before “not” 2 0 1",
    "“negative” goes before “squared” 1 1 1",
    "“squared” goes before “await” 0 1 2",
  ]
}

test "the drill doesn't take a surprise out of the report" {
  tab = open_report()
  tab.click("Drill")
  while tab.count(css("#expression")) == 1 {
    tab.press(if text_of(tab, "#expression") == "negative y squared" { "1" } else { "2" })
    tab.click("Next")
  }

  tab.click("Surprises")
  expect text_of(tab, "li:first-child .tally p")
    == "Surprised 2 of 3 learners asked. Since settled in the drill: 1."
}

test "the list can be copied as text" {
  tab = open_report()
  tab.click("Copy this list as text")
  expect heard(tab) == "Copied."
  expect (tab.copied() else "").lines()[2..4]
    == ["1. In the table, “squared” goes before “not”.", "Surprised 2 of 3 learners asked."]
}

test "only the ten most surprising pairs are listed, and the rest are in the table" {
  tab = open_with("postfix: first\n" + List.filled_by(11, n => "prefix: op{n}").join("\n"))
  for _ in 0..11 { tab.press("1") }
  tab.click("Surprises")
  expect tab.texts(css(".surprises h3"))
    == List.filled_by(10, n => "In the table, “first” goes before “op{10 - n}”.")
  expect tab.count(css("tbody tr")) == 11
}

test "every pair that's been asked can be reached, even one that nobody was sure of" {
  set_time_limit(120s)
  (before, after) = (List.filled_by(8, n => "pre{n}"), List.filled_by(7, n => "post{n}"))
  tab = open_with("prefix: {before.join(", ")}\npostfix: {after.join(", ")}")
  answer_survey(tab, [])
  tab.click("Surprises")
  expect tab.texts(css(".stats dd")) == ["1", "56", "0"]
  var rows = tab.texts(css("tbody tr"))
  while tab.is_enabled("Next page") {
    tab.click("Next page")
    rows += tab.texts(css("tbody tr"))
  }

  expect rows.sorted() == before.flat_map(a => after.map(b => "“{a}” goes before “{b}” 0 1 0"))
}
