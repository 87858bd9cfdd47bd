import json
import test_tabs { BrowserTab, css, open_tab }
import ./rules/presets { Preset }

pub const answers_are_final =
  "Your answers so far are final, since Ranking or Drill may have given the table away."

pub const sprout_round = "{Preset.sprout.text}\nround: levels"

pub const three_levels = "left: times, divided by\nleft: plus, minus\nleft: equals\nround: levels"

pub fn open_with(table: Str) -> BrowserTab {
  tab = open_tab("/")
  tab.store(:local, "table", json.quote(table))
  tab.reload()
  tab
}

pub fn text_of(tab: BrowserTab, selector: Str) -> Text { tab.texts(css(selector)).join(" | ") }

pub fn asked(tab: BrowserTab) -> Text { text_of(tab, "#expression") }

pub fn heard(tab: BrowserTab) -> Text { text_of(tab, "#announcer") }

pub fn type_reply(tab: BrowserTab, reply: Str) {
  tab.type("Or type your answer", reply)
  tab.press("enter")
}

// Answers the whole survey as lines such as "(x plus y) times z" say, and the rest with "not sure".
pub fn answer_survey(tab: BrowserTab, groupings: [Text]) {
  while tab.count(css("#expression")) == 1 {
    expression = asked(tab)
    grouping =
      groupings.first_where(it => it.replace("(", "").replace(")", "") == expression) else ""
    tab.press(if grouping.is_empty() { "3" } else if grouping.starts_with("(") { "1" } else { "2" })
  }
}

// Adds a learner, and goes to their questions.
pub fn add_learner(tab: BrowserTab, name: Str) {
  tab.click("Learners")
  tab.type("Name of another learner", name)
  tab.click("Add learner")
  tab.click("Questions")
}
