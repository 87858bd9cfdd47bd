import json
import test_tabs { BrowserTab, css, open_tab }
import ../helpers { answer_survey, heard, open_with, save_table, text_of }

with test_tabs

const field = "One line for each level, from the one that goes first"

test "a saved table is read back, and is the one that's asked about" {
  tab = open_tab("/?screen=table")
  tab.type(field, "language: Tiny\nprefix: not !, negative\nright: then")
  expect tab.is_visible("In use: Sprout") and tab.is_visible("Not saved")
  tab.click("Save table")
  expect heard(tab) == "Saved. Tiny has 3 operators on 2 levels, for 3 questions."
  expect tab.texts(css(".levels b")) == ["not !, negative", "then"]
  expect tab.texts(css(".levels small"))
    == ["before its value", "between two values, right to left"]
  expect not tab.is_visible("Not saved")
  tab.click("Questions")
  expect text_of(tab, "h2") == "Question 1 of 3"
}

test "a table with a mistake isn't saved, and the caret goes to its line" {
  tab = open_tab("/?screen=table")
  save_table(tab, "left: plus\nright: plus\nleft: times")
  message = "Line 2: “plus” is already in the table. Give each operator a name of its own."
  expect text_of(tab, "#table-problem") == message and heard(tab) == "Not saved. {message}"
  expect tab.is_visible("In use: Sprout")
  tab.press("q")
  expect tab.value(field) == "left: plus\nqright: plus\nleft: times"
}

test "typing outlasts a reload, until it's discarded" {
  tab = open_with("left: plus")
  tab.click("Table")
  tab.type(field, "left: pl")
  tab.click("Questions")
  tab.reload()
  tab.click("Table")
  expect tab.value(field) == "left: pl"
  tab.click("Discard changes")
  expect tab.value(field) == "left: plus" and tab.is_focused(field)
}

test "a preset asks before it replaces typing" {
  tab = open_tab("/?screen=table")
  tab.click("C")
  tab.click("Smalltalk")
  expect tab.value(field).starts_with("language: Smalltalk")
  tab.type(field, "left: mine")
  tab.click("C")
  tab.click("Cancel")
  expect tab.value(field) == "left: mine"
  tab.click("C")
  tab.click("Replace")
  tab.click("Save table")
  expect text_of(tab, "#summary") == "9 operators on 9 levels, for 72 questions."
}

test "old answers are judged by a new table" {
  tab = open_with("prefix: not\npostfix: squared")
  answer_survey(tab, ["not (y squared)"])
  tab.click("Drill")
  expect text_of(tab, "h2") == "1 pair to go"
  tab.click("Table")
  save_table(tab, "postfix: squared\nprefix: not")
  tab.click("Drill")
  expect text_of(tab, "h2") == "Nothing left to drill"
}

test "a saved table that can't be read gives way to the first preset" {
  tab = open_with("nonsense")
  expect text_of(tab, "h2") == "Question 1 of 35"
}

test "a table that the browser has no room for isn't called saved, and its typing is kept" {
  tab = open_tab("/?screen=table")
  tab.type(field, "language: Mine\nleft: plus")
  tab.set_storage_full(true)
  tab.click("Save table")
  expect heard(tab).starts_with("Not saved.") and tab.is_visible("In use: Mine")

  // A real browser would have had room to erase the typing.
  tab.set_storage_full(false)
  tab.type(field, "language: Mine\nleft: plus")
  tab.reload()
  expect tab.value(field) == "language: Mine\nleft: plus"
}

type Step = write(Bool) | save | fill_storage(Bool) | reload
type Steps = List<Step> where it.size <= 10

test "the page says that a table is saved only if the browser has it" (steps: Steps) {
  tab = open_with("left: a")
  tab.click("Table")
  var is_full = false
  for step in steps {
    match step {
      :write(is_first) => tab.type(field, if is_first { "left: a" } else { "left: b" })
      :save => tab.click("Save table")
      :fill_storage(fills) => {
        tab.set_storage_full(fills)
        is_full = fills
      }
      :reload => tab.reload()
    }

    is_stored = tab.stored(:local, "table") == json.quote(tab.value(field))
    expect is_stored or tab.count(css(".badge", text: "Not saved")) == 1
    if step == :save {
      expect is_stored or is_full
      expect heard(tab).starts_with("Saved.") == (tab.count(css(".badge")) == 0)
      expect heard(tab).starts_with("Saved.") or is_full
    }
  }
}

test "a preset asks before it takes the place of a designer's saved table" {
  tab = open_with("language: Mine\nleft: plus")
  tab.click("Table")
  tab.click("C")
  tab.click("Cancel")
  expect tab.value(field) == "language: Mine\nleft: plus"
}

test "a preset says what it would replace, and only fills the field" {
  mine = "language: Mine\nleft: plus"
  tab = open_tab("/?screen=table")
  save_table(tab, mine)
  tab.click("C")
  expect tab.is_visible("Replace your table?")
  expect tab.is_visible("Only one table is kept, so yours will be gone once you save this one.")
  tab.click("Cancel")
  tab.type(field, "left: minus")
  tab.click("C")
  expect tab.is_visible("Replace what you’ve typed?")
  tab.click("Replace")
  expect heard(tab) == "The field now has C. Save the table to use it."
  expect tab.value(field) == Preset.c.text and tab.is_visible("In use: Mine")
  tab.click("Discard changes")
  expect heard(tab) == "The field has the saved table again." and tab.value(field) == mine
}

test "no single button puts a designer's own table out of the field without asking" {
  (saved_text, typed) = (each(Preset.c.text, "left: saved"), each("", "left: typed"))
  tab = open_with(saved_text)
  tab.click("Table")
  if not typed.is_empty() { tab.type(field, typed) }
  before = tab.value(field)
  for label in tab.texts(css("main button")).filter(it => it != "Discard changes").reversed() {
    tab.click(label)
    is_asked = tab.count(css("dialog[open]")) == 1
    if is_asked { tab.press("escape") }
    if before == Preset.c.text { expect not is_asked } else { expect tab.value(field) == before }
  }
}

test "a name with an underscore is checked as it's heard, and asked as it was typed" {
  tab = open_tab("/?screen=table")
  save_table(tab, "left: bit_and\nleft: bit and")
  expect heard(tab).starts_with("Not saved. Line 2: “bit and” is already in the table.")
  save_table(tab, "left: bit_and\nleft: plus")
  expect heard(tab).starts_with("Saved.")
  tab.click("Questions")
  var questions = List<Text>()
  for _ in 0..4 {
    questions.push(text_of(tab, "#expression"))
    tab.press("3")
  }

  expect questions.has("x bit_and y plus z")
}

test "a round is counted, announced and listed" {
  tab = open_tab("/?screen=table")
  expect tab.count(css("#round-size, .round-pairs, #suggestion")) == 0
  help = tab.texts(css("#round-help li"))
  expect help[0].starts_with("“round: levels” pairs") and help[1].starts_with("“ask: equals,")

  save_table(tab, "{Preset.sprout.text}\nround: levels")
  counts = "7 operators on 7 levels, for 35 questions, with 9 in the short round."
  expect heard(tab) == "Saved. Sprout has {counts}" and text_of(tab, "#summary") == counts
  expect text_of(tab, "#round-size") == "Learners are first asked 9 questions, about:"
  expect tab.texts(css(".round-pairs li")) == [
    "a run of “power”", "“power” and “negative”", "“negative” and “times”", "“times” and “plus”",
    "“plus” and “equals”", "“equals” and “not”", "“not” and “and”",
  ]
}

test "a long table gets a suggestion, until it has a round" {
  tab = open_tab("/?screen=table")
  for target in ["C", "Save table"] { tab.click(target) }
  expect text_of(tab, "#suggestion")
    == "This table has a lot of questions. Add the line “round: levels” for a short round of 15 questions."

  save_table(tab, "ask: bit_and, equals, and\n{Preset.c.text}")
  tab.reload()
  expect text_of(tab, "#summary").ends_with("72 questions, with 6 in the short round.")
  expect tab.count(css("#suggestion")) == 0
  save_table(tab, "{tab.value(field)}\nask: equals, bit and\nask: plus")
  expect heard(tab).ends_with("with 7 in the short round.")
  save_table(tab, "{tab.value(field)}\nround: levels")
  expect heard(tab).ends_with("with 18 in the short round.")
}

test "a table whose round has a mistake isn't saved" {
  tab = open_tab("/?screen=table")
  save_table(tab, "{Preset.sprout.text}\nask: plus, modulo")
  expect heard(tab) == "Not saved. Line 9: no operator in the table is named “modulo”."
  expect text_of(tab, "#summary") == "7 operators on 7 levels, for 35 questions."
}
