import test_tabs { BrowserTab, css, open_tab, wait }
import ../helpers {
  add_learner, answer_survey, answers_are_final, asked, heard, left_behind, open_with, text_of,
  type_reply,
}

with test_tabs

// This learner has one pair wrong, and one right.
fn open_drill() -> BrowserTab {
  tab = open_with("language: Tiny\nprefix: negative\npostfix: squared\nprefix: not")
  answer_survey(tab, ["(negative y) squared", "(not y) squared"])
  tab.click("Show my ranking")
  tab.click("Drill 1 pair")
  tab
}

test "before any answer, the drill points to the questions" {
  tab = open_tab("/?screen=drill")
  expect text_of(tab, ".finish")
    == "The drill is made from your answers, and you haven’t given any yet."
  tab.press("1")
  tab.click("Go to the questions")
  expect text_of(tab, "h2") == "Question 1 of 35"
}

test "a pair is drilled until it's right twice in a row, and the ranking then follows" {
  tab = open_drill()
  var verdicts = List<Text>()
  for key in ["2", "1", "3", "2", "2"] {
    expect asked(tab) == "not y squared" and text_of(tab, "h2") == "1 pair to go"
    tab.press(key)
    verdicts.push(text_of(tab, ".verdict strong"))
    tab.press("enter")
  }

  right = "Correct: y squared is first."
  expect verdicts == [right, "No: y squared is first.", "y squared is first.", right, right]
  expect text_of(tab, ".finish") == "You now group every pair as Tiny does."
  tab.click("Show my ranking")
  expect tab.texts(css(".standing b")) == ["negative", "squared", "not"]
  expect tab.is_visible("Each of these beliefs agrees with the table.")
}

test "feedback is announced, marks the table's part, and waits for the learner" {
  tab = open_drill()
  type_reply(tab, "not")
  expect heard(tab)
    == "No: y squared is first. In the table, “squared” goes before “not”. So it groups as not (y squared)."
  expect text_of(tab, ".bracket.marked") == "2"
  wait(48h)
  expect tab.is_focused("Next")
  tab.press("enter")
  expect tab.is_focused("Or type your answer")
  expect heard(tab) == "1 pair to go. not y squared. Which is first? 1: not y. 2: y squared."
}

test "a key that's pressed during feedback isn't another answer" {
  tab = open_drill()
  tab.press("2")
  tab.press("2")
  tab.click("Next")
  expect text_of(tab, "h2") == "1 pair to go"
}

test "a first answer can't be undone once the drill has given it away" {
  tab = open_drill()
  tab.press("2")
  tab.click("Questions")
  tab.press("u")
  expect heard(tab) == answers_are_final
}

test "a double click on an answer doesn't skip its feedback" {
  tab = open_drill()
  tab.double_click("3 Not sure")
  expect text_of(tab, ".verdict strong") == "y squared is first."
}

test "a tab that hasn't heard of an answer in the drill can't take it back" {
  drilling = open_tab("/", browser: "elsewhere")
  drilling.press("3")
  frozen = left_behind(drilling, "/", () => {
    drilling.click("Drill")
    drilling.press("1")
  })

  frozen.press("u")
  expect frozen.stored(:local, "learners") == drilling.stored(:local, "learners")
  expect heard(frozen) == answers_are_final
}

test "the drill is of the learner who's answering, and may have the left part first" {
  tab = open_with("prefix: negative, not\npostfix: squared")
  answer_survey(tab, ["negative (y squared)", "not (y squared)"])
  add_learner(tab, "Ada")
  part = asked(tab).strip_suffix(" squared") else ""
  tab.press("2")
  tab.click("Drill")
  var verdicts = List<Text>()
  for key in ["2", "1", "1"] {
    expect text_of(tab, "h2") == "1 pair to go"
    tab.press(key)
    expect text_of(tab, ".bracket.marked") == "1"
    verdicts.push(text_of(tab, ".verdict strong"))
    tab.press("enter")
  }

  expect verdicts == ["No", "Correct", "Correct"].map(it => "{it}: {part} is first.")
  expect text_of(tab, ".finish")
    == "Your latest answers agree with the table, with 1 question still to ask."
}

test "feedback doesn't stay for another learner, when another tab switches to them" {
  tab = open_drill()
  tab.press("2")
  expect tab.count(css(".verdict")) == 1
  other = open_tab("/")
  add_learner(other, "Ada")
  expect tab.count(css(".verdict")) == 0 and text_of(tab, "h2") == "Nothing left to drill"
  expect tab.is_focused(css("h1"))
  for target in ["Learners", "Switch to Learner 1"] { other.click(target) }
  expect tab.count(css(".verdict")) == 0 and asked(tab) == "not y squared"
}

test "U takes nothing back in the drill, and R then repeats the verdict" {
  cannot_undo = "Answers in the drill can’t be taken back."
  tab = open_with("prefix: not\npostfix: squared")
  tab.press("2")
  tab.click("Drill")
  tab.press("u")
  expect heard(tab) == cannot_undo
  for key in ["2", "u"] { tab.press(key) }
  expect heard(tab) == cannot_undo
  tab.press("r")
  expect heard(tab)
    == "No: not y is first. In the table, “not” goes before “squared”. So it groups as (not y) squared."
}
