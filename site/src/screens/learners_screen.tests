import test_tabs { css, open_tab }
import ../helpers { add_learner, answer_survey, heard, open_with, text_of, three_levels }

with test_tabs

test "each learner has their own place in the survey" {
  tab = open_tab("/")
  tab.press("1")
  add_learner(tab, " Ada ")
  expect text_of(tab, "h2") == "Question 1 of 35" and text_of(tab, ".who") == "Sprout · Ada"
  for key in ["1", "2", "3"] { tab.press(key) }
  tab.click("Learners")
  expect tab.texts(css(".roster small"))
    == ["1 of 35 questions answered", "3 of 35 questions answered"]
  tab.click("Switch to Learner 1")
  expect tab.is_focused(css("h2", text: "Answering now: Learner 1"))
  tab.click("Questions")
  expect text_of(tab, "h2") == "Question 2 of 35"
}

test "an unknown screen shows Questions, and a learner who's added can download their answers" {
  tab = open_tab("/?screen=nonsense")
  expect text_of(tab, "[aria-current=page]") == "Questions"
  expect text_of(tab, "h2") == "Question 1 of 35"
  tab.click("Learners")
  tab.type("Name of another learner", "Ada")
  tab.click("Add learner")
  expect heard(tab) == "Added Ada, who is answering now."
  tab.click("Questions")
  tab.press("1")
  for target in ["Learners", "Download my answers"] { tab.click(target) }
  expect tab.downloads().map(file => file.name) == ["operator-answers.txt"]
}

test "no two learners have the same name, and none has a blank one" {
  tab = open_tab("/")
  add_learner(tab, "Ada")
  add_learner(tab, "ada")
  tab.click("Learners")
  tab.type("New name for ada (2)", "Learner 1")
  tab.click("Rename")
  expect heard(tab) == "Renamed to Learner 1 (2)."
  tab.type("Name of another learner", "  ")
  tab.click("Add learner")
  expect tab.texts(css(".roster b")) == ["Learner 1", "Ada", "Learner 1 (2)"]
}

test "deleting a learner asks first, and deleting the only one starts afresh" {
  tab = open_tab("/")
  add_learner(tab, "Ada")
  tab.press("1")
  tab.click("Learners")
  tab.click("Delete Ada")
  expect tab.is_visible("Delete Ada and their 1 answer?")
  tab.click("Cancel")
  tab.click("Delete Learner 1")
  tab.click("Delete")
  expect tab.texts(css(".roster b")) == ["Ada"]
  expect tab.is_focused(css("h2", text: "Answering now: Ada"))
  tab.click("Delete Ada")
  tab.click("Delete")
  expect tab.texts(css(".roster b")) == ["Learner 1"]
  expect text_of(tab, ".roster small") == "0 of 35 questions answered"
}

test "undo takes back the answer of the learner who's answering, and nobody else's" {
  tab = open_tab("/")
  tab.press("1")
  add_learner(tab, "Ada")
  for key in ["1", "2", "3"] { tab.press(key) }
  add_learner(tab, "Ben")
  for key in ["1", "2"] { tab.press(key) }
  tab.click("Learners")
  tab.click("Switch to Ada")
  tab.click("Questions")
  for _ in 0..4 { tab.press("u") }
  expect heard(tab) == "There’s no answer to take back."
  tab.click("Learners")
  expect tab.texts(css(".roster small")) == [1, 0, 2].map(n => "{n} of 35 questions answered")
}

test "names that differ only in what can't be seen or heard are told apart" {
  tab = open_tab("/")
  for name in ["Zoë", "Zoe\u{308}", "Zoë\u{a0}"] { add_learner(tab, name) }
  tab.click("Learners")
  expect tab.texts(css(".roster b")) == ["Learner 1", "Zoë", "Zoe\u{308} (2)", "Zoë (3)"]
}

test "each learner has a count for the round, and is ranked only on what they compared" {
  tab = open_with(three_levels)
  answer_survey(tab, [
    "(x times y) plus z",
    "x plus (y times z)",
    "(x plus y) equals z",
    "x equals (y plus z)",
  ])
  tab.click("Ranking")
  expect text_of(tab, "hgroup p").contains("about 2 of 15 pairs")
  expect text_of(tab, "#unplaced") == "Not placed yet: divided by, minus."
  add_learner(tab, "Ada")
  tab.press("3")
  tab.click("Learners")
  expect tab.texts(css(".roster small")) == [
    "4 of 25 questions answered, and 4 of 4 in the short round",
    "1 of 25 questions answered, and 1 of 4 in the short round",
  ]
}
