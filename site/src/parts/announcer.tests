import test_tabs { css, open_tab }
import ../helpers { asked, heard, open_with }

data FakeVoice {}

FakeVoice is Voice {
  fn is_available(self) -> Bool { true }
  fn say(self, _text: Str) {}
  fn hush(self) {}
}

test "the page speaks only while Read aloud is on" with test_tabs, Voice = FakeVoice {} {
  tab = open_tab("/")
  tab.press("1")
  second_question = heard(tab)
  tab.click("Read aloud")
  tab.press("1")
  third_question = heard(tab)
  tab.click("Read aloud")
  tab.press("1")
  expect Voice.say.calls.map(call => call.args.text) == [second_question, third_question]
  expect Voice.hush.calls.size == 1
}

test "an announcement doesn't linger on the next screen" with test_tabs {
  tab = open_tab("/")
  tab.press("1")
  expect heard(tab).starts_with("Question 2")
  tab.click("Ranking")
  expect heard(tab) == ""
}

// A screen reader only says a new element. The pointer shows that it's new, by no longer being on
// it.
// Chromium's pointer can't reach it, so this one can't be run with --browser.
test "the same words are announced again" with test_tabs {
  tab = open_tab("/")
  tab.press("r")
  tab.hover(css("#announcer p"))
  (words, hovered) = (heard(tab), css("#announcer p:hover"))
  expect tab.count(hovered) == 1
  tab.press("r")
  expect heard(tab) == words and tab.count(hovered) == 0
}

const changed = "Another tab has changed this question."

test "a question that another tab changed is announced on coming back, and only once"
    with test_tabs, Voice = FakeVoice {} {
  tab = open_tab("/")
  tab.click("Read aloud")
  tab.press("1")
  second_question = heard(tab)
  tab.hide()
  open_tab("/").press("1")
  expect heard(tab) == second_question and Voice.say.calls.size == 2
  tab.show()
  expect heard(tab).starts_with("{changed} Question 3 of 35. {asked(tab)}. Which is first?")
  tab.hide()
  tab.show()
  expect Voice.say.calls.size == 3
}

test "a question at Drill that another tab changed is announced" with test_tabs {
  tab = open_with("prefix: not, negative\npostfix: squared")
  for key in ["3", "3"] { tab.press(key) }
  tab.click("Drill")
  first = asked(tab)
  tab.hide()
  open_tab("/?screen=drill").press("1")
  tab.show()
  expect asked(tab) != first
  expect heard(tab).starts_with("{changed} 2 pairs to go. {asked(tab)}. Which is first?")
}
