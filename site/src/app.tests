import test_tabs { BrowserTab, css, open_tab, wait }
import ./helpers { add_learner, answer_survey, asked, heard, open_with, text_of, type_reply }

with test_tabs

const screens: List<Text> = ["Questions", "Ranking", "Drill", "Table", "Surprises", "Learners"]

fn tab_to(tab: BrowserTab, target: Str, key: Str = "tab") {
  for _ in 0..20 {
    if tab.is_focused(target) { return }
    tab.press(key)
  }

  panic("the keyboard doesn't reach {target}")
}

fn go_by_keys(tab: BrowserTab, screen: Str) {
  tab_to(tab, screen, key: "shift+tab")
  tab.press("enter")
}

test "a table can be entered, answered, drilled and reported with only the keyboard" {
  tab = open_tab("/")
  go_by_keys(tab, "Table")
  tab_to(tab, css("#table-text"))
  tab.type(css("#table-text"), "right: to")
  tab_to(tab, "Save table")
  tab.press("enter")
  go_by_keys(tab, "Questions")
  tab_to(tab, "Or type your answer")
  for key in ["1", "enter"] { tab.press(key) }
  expect heard(tab) == "That’s every question."
  go_by_keys(tab, "Drill")
  for key in ["2", "enter", "2", "enter"] { tab.press(key) }
  expect heard(tab) == "Nothing left to drill."
  go_by_keys(tab, "Surprises")
  expect text_of(tab, "h3") == "In the table, a run of “to” goes right to left."
}

// Ada has three circles, some misses to drill and some questions left, and isn't the only learner.
fn open_in_use() -> BrowserTab {
  tab = open_with("prefix: a, b, c\nleft: plus, minus")
  add_learner(tab, "Ada")
  var groupings: List<Text> = ["(x plus y) minus z", "(x minus y) plus z"]
  for name in ["a", "b", "c"] { groupings += ["({name} y) plus z", "{name} (y minus z)"] }
  answer_survey(tab, groupings)
  tab.press("u")
  tab
}

fn focused(tab: BrowserTab) -> Text {
  if tab.count(css(":focus")) == 0 { "" } else { tab.name_of(css(":focus")) }
}

fn outlasts_a_year(tab: BrowserTab) -> Bool {
  before = (tab.screen(), focused(tab), tab.stored(:local, "learners"))
  wait(24h * 365)
  before == (tab.screen(), focused(tab), tab.stored(:local, "learners"))
}

test "no screen changes by itself, nor does what's half typed in it" {
  tab = open_in_use()
  for screen in screens {
    tab.click(screen)
    for id in ["reply", "table-text", "try", "rename", "newcomer", "sheets"] {
      if tab.count(css("#{id}")) == 1 { tab.type(css("#{id}"), "1") }
    }

    expect outlasts_a_year(tab)
  }
}

test "no message, verdict or dialog goes away by itself" {
  tab = open_in_use()
  type_reply(tab, "seven")
  expect outlasts_a_year(tab)
  for (screen, button) in [
    ("Drill", "3 Not sure"),
    ("Table", "Group it"),
    ("Table", "Copy the link for learners"),
    ("Learners", "Add these answers"),
    ("Learners", "Delete Ada"),
  ] {
    tab.click(screen)
    unpressed = tab.screen()
    tab.click(button)
    expect tab.screen() != unpressed and outlasts_a_year(tab)
  }
}

test "the keys still answer after Back, and after a click beside the question" {
  tab = open_tab("/")
  tab.click("Ranking")
  tab.back()
  tab.press("1")
  tab.click(css("hgroup p"))
  tab.press("1")
  expect text_of(tab, "h2") == "Question 3 of 35"
}

test "every screen fits a phone, even with long names" {
  long = "supercalifragilisticexpialidocious"
  tab = open_with(
    "language: {long}\nprefix: {long}\nleft: is greater than or equal to >=\nleft: or"
  )
  tab.resize(320, 700)
  for key in ["1", "2", "2", "1"] { tab.press(key) }
  for screen in screens {
    tab.click(screen)
    expect not tab.overflows_horizontally(css("html"))
  }
}

test "the largest table can be answered, ranked and reported" {
  set_time_limit(120s)
  tab = open_with(List.filled_by(60, n => "left: op{n}").join("\n"))
  for _ in 0..10 { tab.press("1") }
  expect text_of(tab, "h2") == "Question 11 of 3,600"
  for screen in screens { tab.click(screen) }
  expect text_of(tab, ".roster small") == "10 of 3,600 questions answered"
}

test "answers that can't be saved still count until the page is closed" {
  tab = open_tab("/")
  tab.set_storage_full(true)
  first = asked(tab)
  tab.press("1")
  tab.press("1")
  expect asked(tab) != first and text_of(tab, "h2") == "Question 3 of 35"
  expect tab.is_visible("Your changes couldn't be saved on this device.")
}

test "the page survives someone who presses everything" {
  set_time_limit(120s)
  tab = open_tab("/")
  for key in ["1", "2", "3", "2", "1"] { tab.press(key) }
  simulate(only: [], () => tab.run_random_steps(40))
}
