import test_tabs { BrowserTab, css, open_tab, role, wait }
import ./helpers {
  add_learner, add_pasted, answer_survey, asked, follow, heard, open_with, save_table, sprout_round,
  text_of, type_reply,
}

with test_tabs

const screens: List<Text> = ["Questions", "Ranking", "Drill", "Table", "Surprises", "Learners"]

test "the example in README.md runs as shown" {
  designer = open_tab("/?screen=table")
  save_table(designer, "language: Tiny\nprefix: negative -\nright: power **")
  designer.click("Copy the link for learners")

  learner = open_tab("/", browser: "private")
  follow(learner, "/#{(designer.copied() else "").cut('#').1 else ""}")
  for question in ["negative y power z", "x power y power z"] {
    expect asked(learner) == question
    learner.press("2")
  }

  learner.click("Learners")
  learner.type("New name for Learner 1", "Ada")
  for target in ["Rename", "Copy my answers"] { learner.click(target) }
  sent = learner.copied() else ""
  expect sent.starts_with("Answers from: Ada\nLearner number: ")
  expect sent.lines()[2..] == ["negative y power z: y power z", "x power y power z: y power z"]

  designer.click("Learners")
  add_pasted(designer, sent)
  expect heard(designer) == "Added Ada, with 2 answers."
  designer.click("Surprises")
  expect designer.texts(css(".surprises h3, .surprises p")) == [
    "In the table, “negative” goes before “power”.",
    "Surprised 1 of 1 learner asked.",
    "In “negative y power z”, 1 expected “y power z” first.",
  ]
}

fn tab_to(tab: BrowserTab, target: Str, key: Str = "tab") {
  for _ in 0..20 {
    if tab.is_focused(target) { return }
    tab.press(key)
  }

  panic("the keyboard doesn't reach {target}")
}

fn go_by_keys(tab: BrowserTab, screen: Str) {
  tab_to(tab, screen, key: "shift+tab")
  tab.press("enter")
}

test "a table can be entered, answered, drilled and reported with only the keyboard" {
  tab = open_tab("/")
  go_by_keys(tab, "Table")
  tab_to(tab, css("#table-text"))
  tab.type(css("#table-text"), "right: to")
  tab_to(tab, "Save table")
  tab.press("enter")
  go_by_keys(tab, "Questions")
  tab_to(tab, "Or type your answer")
  for key in ["1", "enter"] { tab.press(key) }
  expect heard(tab) == "That’s every question."
  go_by_keys(tab, "Drill")
  for key in ["2", "enter", "2", "enter"] { tab.press(key) }
  expect heard(tab) == "Nothing left to drill."
  go_by_keys(tab, "Surprises")
  expect text_of(tab, "h3") == "In the table, a run of “to” goes right to left."
}

// Ada has three circles, some misses to drill and some questions left, and isn't the only learner.
fn open_in_use() -> BrowserTab {
  tab = open_with("prefix: a, b, c\nleft: plus, minus")
  add_learner(tab, "Ada")
  var groupings: List<Text> = ["(x plus y) minus z", "(x minus y) plus z"]
  for name in ["a", "b", "c"] { groupings += ["({name} y) plus z", "{name} (y minus z)"] }
  answer_survey(tab, groupings)
  tab.press("u")
  tab
}

fn focused(tab: BrowserTab) -> Text {
  if tab.count(css(":focus")) == 0 { "" } else { tab.name_of(css(":focus")) }
}

// What a screen reader calls each stop of the Tab key, from the screen's heading to its end.
fn tab_stops(tab: BrowserTab, screen: Str) -> List<Text> {
  tab.press_in(screen, "enter")
  var names = List<Text>()
  for _ in 0..30 {
    tab.press("tab")
    if tab.count(css("main :focus")) == 0 { return names }
    names.push(focused(tab))
  }

  panic("the Tab key never leaves the screen")
}

test "the Tab key reaches every control on every screen, by a name that says what it does" {
  tab = open_in_use()
  expect tab_stops(tab, "Ranking") == ["1 more circle", "Drill 4 pairs"]
  expect tab_stops(tab, "Questions") == [
    "Read aloud", "1 x minus y", "2 y minus z", "3 Not sure", "Or type your answer",
    "Undo last answer", "Show my ranking so far",
  ]
  expect tab_stops(tab, "Drill")
    == ["Read aloud", "1 a y", "2 y minus z", "3 Not sure", "Or type your answer"]
  expect tab_stops(tab, "Table") == [
    "One line for each level, from the one that goes first",
    "Save table",
    "Sprout",
    "School arithmetic",
    "C",
    "Spreadsheet formulas",
    "Smalltalk",
    "An expression, in names or symbols. Any other word is a value.",
    "Group it",
    "Copy the link for learners",
  ]
  expect tab_stops(tab, "Surprises") == [
    "Copy this list as text", "Learners’ first answers, by pair",
    "In the table", "Surprised", "Not sure", "Agreed",
  ]
  expect tab_stops(tab, "Learners") == [
    "Switch to Learner 1",
    "Delete Learner 1",
    "Delete Ada",
    "New name for Ada",
    "Rename",
    "Name of another learner",
    "Add learner",
    "Download my answers",
    "Copy my answers",
    "Paste one learner’s answers, or several",
    "Add these answers",
    "Open files",
  ]
}

test "a screen reader gets all that's said in words, and none of the drawings" {
  tab = open_in_use()
  expect tab.texts(role(:status)).has(heard(tab)) and heard(tab).starts_with("Taken back.")
  for screen in screens {
    tab.click(screen)
    drawings = tab.count(css(".figure, .ring, .bar, progress"))
    expect tab.count(css(":is(.figure, .ring, .bar, progress)[aria-hidden=true]")) == drawings
    expect tab.count(css("[aria-hidden=true]:not(svg)")) == drawings
  }
}

fn outlasts_a_year(tab: BrowserTab) -> Bool {
  before = (tab.screen(), focused(tab), tab.stored(:local, "learners"))
  wait(24h * 365)
  before == (tab.screen(), focused(tab), tab.stored(:local, "learners"))
}

test "no screen changes by itself, nor does what's half typed in it" {
  tab = open_in_use()
  for screen in screens {
    tab.click(screen)
    for id in ["reply", "table-text", "try", "rename", "newcomer", "mails"] {
      if tab.count(css("#{id}")) == 1 { tab.type(css("#{id}"), "1") }
    }

    expect outlasts_a_year(tab)
  }
}

test "no message, verdict or dialog goes away by itself" {
  tab = open_in_use()
  type_reply(tab, "seven")
  expect outlasts_a_year(tab)
  for (screen, button) in [
    ("Drill", "3 Not sure"),
    ("Table", "Group it"),
    ("Table", "Copy the link for learners"),
    ("Learners", "Add these answers"),
    ("Learners", "Delete Ada"),
  ] {
    tab.click(screen)
    unpressed = tab.screen()
    tab.click(button)
    expect tab.screen() != unpressed and outlasts_a_year(tab)
  }
}

test "the stop is reached and left by keyboard, and waits for as long as it takes" {
  tab = open_with(sprout_round)
  for _ in 0..9 { type_reply(tab, "2") }
  expect focused(tab) == "That’s the short round" and outlasts_a_year(tab)
  expect tab_stops(tab, "Surprises").has("Copy the short round as text")
  expect tab_stops(tab, "Questions")
    == ["Read aloud", "Undo last answer", "Send my answers", "Show my ranking", "Keep going"]

  // A second Enter mustn't answer the question that it brings.
  tab_to(tab, "Keep going", key: "shift+tab")
  for key in ["enter", "enter"] { tab.press(key) }
  expect text_of(tab, "h2") == "Question 10 of 35"
}

test "the keys still answer after Back, and after a click beside the question" {
  tab = open_tab("/")
  tab.click("Ranking")
  tab.back()
  tab.press("1")
  tab.click(css("hgroup p"))
  tab.press("1")
  expect text_of(tab, "h2") == "Question 3 of 35"
}

test "every screen fits a phone, even with long names" {
  long = "supercalifragilisticexpialidocious"
  tab = open_with(
    "language: {long}\nprefix: {long}\nleft: is greater than or equal to >=\nleft: or"
  )
  tab.resize(320, 700)
  for key in ["1", "2", "2", "1"] { tab.press(key) }
  for screen in screens {
    tab.click(screen)
    expect not tab.overflows_horizontally(css("html"))
  }
}

test "the round and its stop fit a phone, even with long names" {
  long = "supercalifragilisticexpialidocious"
  tab = open_with("prefix: {long}\nleft: is greater than or equal to >=\nleft: or\nround: levels")
  tab.resize(320, 700)
  answer_survey(tab, [])
  expect tab.is_visible("Keep going")
  for screen in screens {
    tab.click(screen)
    expect not tab.overflows_horizontally(css("html"))
  }
}

test "the largest round can be answered and reported" {
  set_time_limit(120s)
  names = List.filled_by(60, n => "op{n}")
  levels = names.map(name => "right: {name}").join("\n")
  tab = open_with("{levels}\nround: levels\nask: {names.join(", ")}")
  for _ in 0..10 { tab.press("1") }
  expect text_of(tab, "h2") == "Short round: question 11 of 3,600"
  for target in ["Table", "Surprises", "Copy the short round as text", "Learners"] {
    tab.click(target)
  }

  expect (tab.copied() else "").lines().size == 2 + 3 * 1830
  expect text_of(tab, ".roster small").ends_with("10 of 3,600 in the short round")
}

test "the largest table can be answered, ranked and reported" {
  set_time_limit(120s)
  tab = open_with(List.filled_by(60, n => "left: op{n}").join("\n"))
  for _ in 0..10 { tab.press("1") }
  expect text_of(tab, "h2") == "Question 11 of 3,600"
  for screen in screens { tab.click(screen) }
  expect text_of(tab, ".roster small") == "10 of 3,600 questions answered"
}

test "answers that can't be saved still count until the page is closed" {
  tab = open_tab("/")
  tab.set_storage_full(true)
  first = asked(tab)
  tab.press("1")
  tab.press("1")
  expect asked(tab) != first and text_of(tab, "h2") == "Question 3 of 35"
  expect tab.is_visible("Your changes couldn't be saved on this device.")
}

test "the page survives someone who presses everything" {
  set_time_limit(120s)
  tab = open_tab("/")
  for key in ["1", "2", "3", "2", "1"] { tab.press(key) }
  simulate(only: [], () => tab.run_random_steps(40))
}
