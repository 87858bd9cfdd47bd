import test_tabs { css, open_tab }
import ../helpers { heard, save_table, text_of }

with test_tabs

test "an expression is grouped in brackets and in steps, and again when the table changes" {
  tab = open_tab("/?screen=table")
  tab.type(css("#try"), "-a ** 2 plus b")
  tab.press("enter")
  steps: List<Text> = [
    "Result 1 is a power 2.",
    "Result 2 is negative result 1.",
    "Result 3 is result 2 plus b.",
  ]
  expect text_of(tab, "#grouping") == "(negative (a power 2)) plus b"
  expect tab.texts(css("#steps li")) == steps and heard(tab) == steps.join(" ")

  save_table(tab, "left: plus\nprefix: negative -\nleft: power **")
  expect text_of(tab, "#grouping") == "(negative a) power (2 plus b)"
}

test "an expression with nothing to group gets a sentence" {
  tab = open_tab("/?screen=table")
  tab.type(css("#try"), "a plus")
  tab.click("Group it")
  expect heard(tab) == "The expression needs a value at its end."
  tab.type(css("#try"), "a")
  tab.click("Group it")
  expect text_of(tab, "#grouping") == "That’s a single value, with nothing to work out."
}

test "an expression that can't be read is told why" {
  tab = open_tab("/?screen=table")
  for (typed, message) in [
    ("(a plus b) times c", "Leave out the brackets, and the table will put them in."),
    ("a *- b", "No operator has the symbol *-. Put spaces between symbols."),
    ("times b", "A value has to come before “times”."),
    ("a b", "An operator that joins two values has to come before “b”."),
  ] {
    tab.type(css("#try"), typed)
    tab.click("Group it")
    expect heard(tab) == message and text_of(tab, "#grouping") == message
  }
}
