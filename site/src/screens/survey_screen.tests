import json
import test_tabs { BrowserTab, css, open_tab, wait }
import ../helpers {
  add_learner, answer_survey, answers_are_final, asked, follow, heard, link_for, open_with,
  sprout_round, text_of, type_reply,
}

with test_tabs

test "a question shows its expression and its two parts, in words" {
  tab = open_with("prefix: negative -\npostfix: squared")
  expect asked(tab) == "negative y squared"
  expect tab.texts(css(".choices button")) == ["1 negative y", "2 y squared", "3 Not sure"]
  expect text_of(tab, ".in-code") == "In code: - y squared"
  tab.press("r")
  expect heard(tab)
    == "Question 1 of 1. negative y squared. Which is first? 1: negative y. 2: y squared."
  tab.click("2 y squared")
  expect tab.is_focused(css("h2", text: "That’s every question"))
}

test "the drawn brackets are on the parts that their numbers stand for" {
  tab = open_with("prefix: negative\nleft: divided by")
  expect asked(tab) == "negative y divided by z"
  expect tab.texts(css(".figure .operator")) == ["negative", "divided by"]
  (first, second) = (tab.bounding_box(css(".over")), tab.bounding_box(css(".under")))
  (left, right) =
    (tab.bounding_box(css(".figure .on-left")), tab.bounding_box(css(".figure .on-right")))
  expect first.x <= left.x < second.x < right.x and first.x + first.width <= right.x + 1.0
}

test "each button records the part that it names" {
  tab = open_with("prefix: not\npostfix: squared")
  var recorded = List<Text>()
  for label in ["1 not y", "2 y squared", "3 Not sure"] {
    tab.click(label)
    tab.click("Send my answers")
    tab.click("Copy my answers")
    recorded.push((tab.copied() else "").lines()[2])
    tab.back()
    tab.click("Undo last answer")
  }

  expect recorded == ["not y squared: not y", "not y squared: y squared", "not y squared: not sure"]
}

test "a key, a button and a typed line each answer one question, and the next is announced" {
  tab = open_tab("/")
  tab.press("1")
  expect heard(tab).starts_with("Question 2 of 35. {asked(tab)}. Which is first? 1: ")
  tab.click("3 Not sure")
  type_reply(tab, "2")
  expect text_of(tab, "h2") == "Question 4 of 35"
  expect tab.is_focused("Or type your answer") and tab.value("Or type your answer") == ""
}

test "a line that isn't an answer is refused aloud" {
  tab = open_tab("/")
  type_reply(tab, "seven")
  expect heard(tab) == "“seven” isn’t an answer. Type 1, 2 or 3."
  expect text_of(tab, "h2") == "Question 1 of 35"
}

test "a half-typed line and its complaint don't carry over to the next question" {
  tab = open_tab("/")
  type_reply(tab, "seven")
  tab.type("Or type your answer", "2")
  tab.click("3 Not sure")
  expect tab.value("Or type your answer") == ""
  expect text_of(tab, "#reply-hint").starts_with("Type 1, 2 or 3")
}

test "a held key or a double click answers only once" {
  tab = open_tab("/")
  tab.key_down("1")
  tab.key_repeat("1")
  tab.key_up("1")
  tab.double_click("3 Not sure")
  tab.key_down("enter")
  tab.key_repeat("enter")
  tab.key_up("enter")
  expect text_of(tab, "h2") == "Question 4 of 35"
}

test "undo asks the same question again" {
  tab = open_tab("/")
  first = asked(tab)
  tab.press("1")
  expect asked(tab) != first
  type_reply(tab, "u")
  expect asked(tab) == first and heard(tab).starts_with("Taken back. Question 1 of 35.")
  type_reply(tab, "undo")
  expect heard(tab) == "There’s no answer to take back."
}

test "there's no time limit, and a reload keeps the learner's place" {
  tab = open_tab("/")
  tab.press("2")
  (expression, screen) = (asked(tab), tab.screen())
  wait(48h)
  expect tab.screen() == screen
  tab.reload()
  expect asked(tab) == expression and text_of(tab, "h2") == "Question 2 of 35"
}

test "two tabs take turns at one survey" {
  (first, second) = (open_tab("/"), open_tab("/"))
  first.press("1")
  second.press("2")
  first.press("1")
  expect text_of(second, "h2") == "Question 4 of 35" and asked(first) == asked(second)
}

test "the first screen points designers to the table, until they've entered their own" {
  expect open_tab("/").is_visible("enter your own table")
  expect not open_with("left: plus").is_visible("enter your own table")
}

test "undo leaves alone an answer about operators that the table no longer has" {
  tab = open_with("left: plus")
  tab.press("1")
  tab.store(:local, "table", `"left: minus"`)
  tab.press_in(css("h1"), "u")
  expect asked(tab) == "x minus y minus z" and heard(tab) == "There’s no answer to take back."
  tab.store(:local, "table", `"left: plus"`)
  expect text_of(tab, "h2") == "That’s every question"
}

test "R repeats and U undoes, even beside operators with those names" {
  tab = open_with("right: u, r")
  tab.press("3")
  type_reply(tab, "u")
  type_reply(tab, "r")
  expect heard(tab).starts_with("Question 1 of 4.")
}

const two_operators = "prefix: negative\npostfix: squared"

// How many learners were surprised, not sure and agreed, for a table with one pair.
fn reactions(tab: BrowserTab) -> List<Text> {
  tab.click("Surprises")
  tab.texts(css("tbody td"))[1..].list()
}

test "a surprise can't be undone after a look at Ranking or Drill, even after a reload" {
  tab = open_with(two_operators)
  tab.press("2")
  tab.click(each("Ranking", "Drill"))
  tab.reload()
  tab.click("Questions")
  tab.press("u")
  expect text_of(tab, "h2") == "That’s every question"
  expect heard(tab) == answers_are_final and tab.is_visible(answers_are_final)
  expect tab.attribute(css("button", text: "Undo last answer"), "aria-disabled") == "true"
  expect reactions(tab) == ["1", "0", "0"]
}

test "a slip can still be undone after a look at any other screen" {
  tab = open_with(two_operators)
  tab.press("2")
  for screen in ["Table", "Surprises", "Learners", "Questions"] { tab.click(screen) }
  expect not tab.is_visible(answers_are_final)
  for key in ["u", "1"] { tab.press(key) }
  expect reactions(tab) == ["0", "0", "1"]
}

test "answers that come after a look at Ranking can be undone" {
  tab = open_tab("/")
  for key in ["1", "2", "3"] { tab.press(key) }
  tab.click("Ranking")
  tab.back()
  for key in ["1", "2"] { tab.press(key) }
  for number in [5, 4] {
    tab.press("u")
    expect heard(tab).starts_with("Taken back. Question {number} of 35.")
  }

  tab.press("u")
  expect heard(tab) == answers_are_final and text_of(tab, "h2") == "Question 4 of 35"
}

test "Ranking in another tab makes an answer final, once that tab is showing" {
  (ranking, tab) = (open_tab("/?screen=ranking"), open_tab("/"))
  ranking.hide()
  for key in ["1", "u"] { tab.press(key) }
  expect text_of(tab, "h2") == "Question 1 of 35"
  tab.press("1")
  ranking.show()
  for key in ["u", "1", "u"] { tab.press(key) }
  expect heard(tab) == answers_are_final and text_of(tab, "h2") == "Question 3 of 35"
}

test "with storage full, Ranking still opens, and ends Undo until the page is closed" {
  tab = open_with(two_operators)
  tab.press("2")
  tab.set_storage_full(true)
  tab.click("Ranking")
  expect tab.is_visible("Table: “negative” goes before “squared”.")
  tab.click("Questions")
  tab.press("u")
  expect heard(tab) == answers_are_final
}

test "the short round is asked first, and counted in its heading" {
  tab = open_with(sprout_round)
  var questions = List<Text>()
  for number in 1..=9 {
    expect text_of(tab, "h2") == "Short round: question {number} of 9"
    tab.press("r")
    expect heard(tab).starts_with("Short round: question {number} of 9. {asked(tab)}. Which is")
    expect tab.attribute(css("progress"), "max") == "9"
    questions.push(asked(tab))
    tab.press("1")
  }

  expect questions.sorted() == [
    "negative y power z", "negative y times z", "not y and z", "not y equals z",
    "x equals y plus z", "x plus y equals z", "x plus y times z", "x power y power z",
    "x times y plus z",
  ]
}

test "a round that has every question ends as a table without one does" {
  tab = open_with("left: times\nleft: plus\nask: times\nask: plus\nround: levels")
  expect text_of(tab, "h2") == "Short round: question 1 of 4"
  for _ in 0..4 { tab.press("1") }
  expect tab.is_focused(css("h2", text: "That’s every question"))
  expect heard(tab) == "That’s every question." and not tab.is_visible("Keep going")
}

const stop = "That’s the short round"

fn open_at_the_stop() -> BrowserTab {
  tab = open_with(sprout_round)
  for _ in 0..9 { tab.press("1") }
  tab
}

test "the round ends at a stop, where no key answers" {
  tab = open_at_the_stop()
  expect tab.is_focused(css("h2", text: stop)) and heard(tab) == "{stop}."
  expect tab.texts(css("main .row > :not(.row)"))
    == ["Undo last answer", "Send my answers", "Show my ranking", "Keep going", "26 questions left"]
  (screen, stored) = (text_of(tab, "main"), tab.stored(:local, "learners"))
  for key in ["1", "2", "3"] { tab.press(key) }
  tab.reload()
  expect text_of(tab, "main") == screen and tab.stored(:local, "learners") == stored
  tab.press("r")
  expect heard(tab) == "{stop}."
  tab.press("u")
  expect heard(tab).starts_with("Taken back. Short round: question 9 of 9.")
}

test "Keep going outlasts a reload, but not a round that Undo or a revised table has resumed" {
  tab = open_at_the_stop()
  tab.press_in("Keep going", "enter")
  expect tab.is_focused(css("h2", text: "Question 10 of 35"))
  expect heard(tab).starts_with("Question 10 of 35. {asked(tab)}. Which is first?")
  tab.reload()
  for key in ["1", "u"] { tab.press(key) }
  expect text_of(tab, "h2") == "Question 10 of 35"
  tab.press("u")
  expect text_of(tab, "h2") == "Short round: question 9 of 9"
  tab.press("1")
  expect text_of(tab, "h2") == stop

  // The choice is the learner's own.
  tab.click("Keep going")
  add_learner(tab, "Ada")
  for _ in 0..9 { tab.press("1") }
  expect text_of(tab, "h2") == stop
  for target in ["Learners", "Switch to Learner 1", "Questions"] { tab.click(target) }
  expect text_of(tab, "h2") == "Question 10 of 35"

  follow(tab, link_for("{sprout_round}\nask: and, equals"))
  expect text_of(tab, "h2") == "Short round: question 10 of 11"
  for _ in 0..2 { tab.press("1") }
  expect text_of(tab, "h2") == stop and text_of(tab, "#left") == "24 questions left"
  tab.click("Keep going")
  answer_survey(tab, [])
  expect text_of(tab, "h2") == "That’s every question" and not tab.is_visible("Keep going")
}

test "the drill, or a revised table whose round is all answered, doesn't bring the stop back" {
  tab = open_with("right: power\nleft: plus\nask: power")
  tab.press("3")
  for target in ["Keep going", "Drill", "3 Not sure", "Questions"] { tab.click(target) }
  expect text_of(tab, "h2") == "Question 2 of 4"
  for _ in 0..2 { tab.press("1") }
  last = asked(tab)
  other = if last == "x plus y plus z" { "ask: plus, power" } else { "ask: plus" }
  tab.store(:local, "table", json.quote("right: power\nleft: plus\n{other}"))
  expect text_of(tab, "h2") == "Question 4 of 4" and asked(tab) == last
}
