import test_tabs { css, open_tab }
import ../helpers { answer_survey, open_with, text_of }

with test_tabs

const arithmetic = "prefix: negative\nleft: times\nleft: plus"

test "with no belief yet, the ranking points back to the questions" {
  tab = open_tab("/")
  tab.click("Ranking")
  expect tab.is_focused(css("h1", text: "The order you believe in"))
  expect tab.title() == "The order you believe in · Which Operator Goes First"
  tab.click("Answer some questions")
  expect text_of(tab, "h2") == "Question 1 of 35"
}

test "the ranking is the learner's, and not the table's" {
  tab = open_with(arithmetic)
  answer_survey(tab, [
    "(x plus y) times z",
    "x times (y plus z)",
    "negative (y plus z)",
    "(negative y) times z",
    "(x plus y) plus z",
  ])
  tab.click("Ranking")
  expect text_of(tab, "hgroup p")
    == "Your latest answers show what you believe about 4 of 5 pairs of operators."
  expect tab.texts(css(".standing b")) == ["plus", "negative", "times"]
  expect tab.texts(css(".standing > span")) == [
    "Goes before: negative, times.",
    "Goes before: times. Goes after: plus.",
    "Goes after: negative, plus.",
  ]
  expect text_of(tab, "#circles p") == "Your answers so far have none."
  expect tab.texts(css("#differences li p")) == [
    "You: “plus” goes before “negative”.",
    "Table: “negative” goes before “plus”.",
    "You: “plus” goes before “times”.",
    "Table: “times” goes before “plus”.",
  ]
}

test "a circular belief is told and drawn" {
  tab = open_with(arithmetic)
  answer_survey(tab, [
    "(x plus y) times z",
    "(x times y) plus z",
    "negative (y plus z)",
    "(negative y) times z",
  ])
  tab.click("Ranking")
  expect tab.count(css(".tiers > li")) == 1 and tab.count(css(".circular .standing")) == 3
  expect text_of(tab, ".circular .note") == "These go round in a circle, so they share one place."
  expect tab.texts(css(".circle li")) == [
    "“negative” goes before “times”",
    "“times” is level with “plus”",
    "“plus” goes before “negative”",
  ]
  expect tab.texts(css(".standing > span")) == [
    "Goes before: negative. Level with: times.",
    "Goes before: times. Goes after: plus.",
    "Level with: plus. Goes after: negative.",
  ]

  // The names run clockwise, as the arrows do.
  [top, second, third] = tab.bounding_boxes(css(".ring span")) else panic("a ring of three")
  expect third.x < top.x < second.x and top.y < second.y
  expect tab.texts(css(".ring span")) == ["negative", "times", "plus"]
  expect tab.count(css(".ring .arrow")) == 2
    and tab.count(css(".ring g:nth-of-type(2) .level")) == 1
}

test "nothing is said about two operators that weren't compared" {
  tab = open_with("{arithmetic}\nleft: or")
  answer_survey(tab, ["negative (y plus z)", "(negative y) times z", "(x or y) plus z"])
  tab.click("Ranking")
  expect tab.texts(css(".standing > span"))
    == ["Goes before: negative.", "Goes before: times. Goes after: plus.", "Goes after: negative."]
  expect text_of(tab, "#unplaced") == "Not placed yet: or."
  expect tab.count(css("#differences li")) == 1
}

test "circles past the second are folded away, and none is lost" {
  tab = open_with("prefix: a, b, c, d\nleft: plus, minus")
  var groupings: List<Text> = ["(x plus y) minus z", "(x minus y) plus z"]
  for name in ["a", "b", "c", "d"] { groupings += ["({name} y) plus z", "{name} (y minus z)"] }
  answer_survey(tab, groupings)
  tab.click("Ranking")
  expect tab.count(css("#circles > .circle")) == 2
  tab.click("2 more circles")
  expect tab.texts(css(".ring span")).filter(name => name.size == 1).sorted()
    == ["a", "b", "c", "d"]
}

test "operators that are believed to be level, right to left, share a place" {
  tab = open_with(arithmetic)
  answer_survey(tab, ["x plus (y times z)", "x times (y plus z)"])
  tab.click("Ranking")
  expect tab.count(css(".tiers > li")) == 1 and tab.count(css(".circular")) == 0
  expect tab.texts(css(".standing b")) == ["plus", "times"]
  expect tab.texts(css(".standing > span")) == ["Level with: times.", "Level with: plus."]
  expect text_of(tab, "#differences li p")
    == "You: “times” is level with “plus”, right to left. | Table: “times” goes before “plus”."
}

test "a belief about a run of one operator is told, though it places nothing" {
  tab = open_with(arithmetic)
  answer_survey(tab, ["x plus (y plus z)"])
  tab.click("Ranking")
  expect text_of(tab, "#unplaced") == "Not placed yet: negative, plus, times."
  expect tab.texts(css("#differences li p"))
    == ["You: a run of “plus” goes right to left.", "Table: a run of “plus” goes left to right."]
}

test "a pair that a learner wasn't sure of is drilled, but is neither a difference nor a surprise" {
  tab = open_with("prefix: not, negative\npostfix: squared")
  answer_survey(tab, ["(not y) squared"])
  tab.click("Ranking")
  expect tab.texts(css("#differences > p:not(.row), #differences .row > *")) == [
    "Each of these beliefs agrees with the table.",
    "Drill 1 pair",
    "That includes any pair with an answer that you missed or weren’t sure of.",
  ]
  tab.click("Surprises")
  expect tab.is_visible("So far, nobody has expected anything but what the table does.")
}
