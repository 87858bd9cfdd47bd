import test_tabs { BrowserTab, css, open_tab }
import ../helpers { add_learner, asked, follow, heard, left_behind, link_for, open_with, text_of }

data FakeVoice {}

FakeVoice is Voice {
  fn is_available(self) -> Bool { true }
  fn say(self, _text: Str) {}
  fn hush(self) {}
}

test "the page speaks only while Read aloud is on" with test_tabs, Voice = FakeVoice {} {
  tab = open_tab("/")
  tab.press("1")
  second_question = heard(tab)
  tab.click("Read aloud")
  tab.press("1")
  third_question = heard(tab)
  tab.click("Read aloud")
  tab.press("1")
  expect Voice.say.calls.map(call => call.args.text) == [second_question, third_question]
  expect Voice.hush.calls.size == 1
}

test "an announcement doesn't linger on the next screen" with test_tabs {
  tab = open_tab("/")
  tab.press("1")
  expect heard(tab).starts_with("Question 2")
  tab.click("Ranking")
  expect heard(tab) == ""
}

// A screen reader only says a new element. The pointer shows that it's new, by no longer being on
// it.
// Chromium's pointer can't reach it, so this one can't be run with --browser.
test "the same words are announced again" with test_tabs {
  tab = open_tab("/")
  tab.press("r")
  tab.hover(css("#announcer p"))
  (words, hovered) = (heard(tab), css("#announcer p:hover"))
  expect tab.count(hovered) == 1
  tab.press("r")
  expect heard(tab) == words and tab.count(hovered) == 0
}

const changed = "Another tab has changed this question."

test "a question that another tab changed is announced on coming back, and only once"
    with test_tabs, Voice = FakeVoice {} {
  tab = open_tab("/")
  tab.click("Read aloud")
  tab.press("1")
  second_question = heard(tab)
  tab.hide()
  open_tab("/").press("1")
  expect heard(tab) == second_question and Voice.say.calls.size == 2
  tab.show()
  expect heard(tab).starts_with("{changed} Question 3 of 35. {asked(tab)}. Which is first?")
  tab.hide()
  tab.show()
  expect Voice.say.calls.size == 3
}

test "a question at Drill that another tab changed is announced" with test_tabs {
  tab = open_with("prefix: not, negative\npostfix: squared")
  for key in ["3", "3"] { tab.press(key) }
  tab.click("Drill")
  first = asked(tab)
  tab.hide()
  open_tab("/?screen=drill").press("1")
  tab.show()
  expect asked(tab) != first
  expect heard(tab).starts_with("{changed} 2 pairs to go. {asked(tab)}. Which is first?")
}

// How R's words begin, going by the screen.
fn opening_of(tab: BrowserTab) -> Text {
  if tab.is_visible("Next") { return text_of(tab, ".verdict strong") }
  if asked(tab).is_empty() {
    "{text_of(tab, "h2")}."
  } else {
    "{text_of(tab, "h2")}. {asked(tab)}."
  }
}

type Elsewhere = answer | undo | drill | switch_learner | revise_table | rename
type Event = answer_here | undo_here | leave_or_return | elsewhere(Elsewhere)
type Events = List<Event> where it.size <= 6

const three_questions = "prefix: a, b, c\npostfix: end"

fn act_in(other: BrowserTab, act: Elsewhere, step: Int) {
  match act {
    :answer | :undo | :drill => {
      other.click(if act == :drill { "Drill" } else { "Questions" })
      other.press_in(css("h1"), if act == :undo { "u" } else { "1" })
      other.click("Learners")
    }
    :switch_learner => other.click(css(".roster button", text: "Switch"))
    :revise_table => {
      revisions: List<Text> = ["{three_questions}\nask: b, end", "postfix: end\nprefix: a, c"]
      follow(other, link_for(revisions[step % 2]))
      other.click("Learners")
    }
    :rename => {
      other.type(css("#rename"), "Name {step}")
      other.press("enter")
    }
  }
}

test "a tab announces each change to its question once, when it's showing, and nothing else" (
  is_drill: Bool,
  events: Events,
) with test_tabs, Voice = FakeVoice {} {
  set_time_limit(120s)
  other = open_with(three_questions)
  other.press("3")
  add_learner(other, "Ada")
  for key in ["3", "3"] { other.press(key) }
  other.click("Learners")
  tab = open_tab(if is_drill { "/?screen=drill" } else { "/" })
  tab.click("Read aloud")
  var known = opening_of(tab), is_hidden = false
  for step, event in events {
    said_before = Voice.say.calls.size
    match event {
      :answer_here | :undo_here => {
        if is_hidden { continue }
        if tab.is_visible("Next") {
          tab.press_in("Next", "enter")
        } else {
          tab.press_in(css("h1"), if event == :undo_here { "u" } else { "1" })
        }

        expect not Voice.say.calls[said_before..].any(call => call.args.text.contains(changed))
        expect opening_of(tab) == known or heard(tab).contains(opening_of(tab))
        known = opening_of(tab)
        continue
      }
      :leave_or_return => {
        if is_hidden { tab.show() } else { tab.hide() }
        is_hidden = not is_hidden
      }
      :elsewhere(act) => act_in(other, act, step)
    }

    is_news = not is_hidden and opening_of(tab) != known
    expect Voice.say.calls.size == said_before + if is_news { 1 } else { 0 }
    if is_news {
      known = opening_of(tab)
      expect heard(tab).starts_with("{changed} {known}")
    }
  }
}

test "a tab that missed a change while it was frozen announces it on coming back" with test_tabs {
  other = open_tab("/")
  tab = left_behind(other, "/", () => other.press("1"))
  tab.hide()
  tab.show()
  on_return = heard(tab)
  tab.press("r")
  expect on_return == "{changed} {heard(tab)}" and heard(tab).starts_with("Question 2 of 35.")
}

test "another tab's switch of learner is announced, even during the drill's feedback"
    with test_tabs {
  (screen, opening) = each(("Questions", "Question 1 of 3."), ("Drill", "Nothing left to drill."))
  tab = open_with(three_questions)
  tab.press("3")
  tab.click(screen)
  tab.press("3")
  add_learner(open_tab("/"), "Ada")
  expect heard(tab).starts_with("{changed} {opening}")
}
