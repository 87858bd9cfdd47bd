import json
import test_tabs { BrowserTab, css, open_tab }
import ./rules/presets { Preset }
import ./rules/table_link

pub const answers_are_final =
  "Your answers so far are final, since Ranking or Drill may have given the table away."

pub const sprout_round = "{Preset.sprout.text}\nround: levels"

pub const three_levels = "left: times, divided by\nleft: plus, minus\nleft: equals\nround: levels"

pub const paste_field = "Paste one learner’s answers, or several"

pub fn open_with(table: Str) -> BrowserTab {
  tab = open_tab("/")
  tab.store(:local, "table", json.quote(table))
  tab.reload()
  tab
}

// A tab at `address` that last heard from `other` before `change`, as if it had been frozen.
pub fn left_behind(other: BrowserTab, address: Str, change: fn()) -> BrowserTab {
  behind = open_tab(address, browser: "frozen")
  keys = ["table", "learners"]
  for key in keys { behind.store(:local, key, other.stored(:local, key)) }
  change()
  for key in keys {
    behind.store(:local, key, other.stored(:local, key), is_heard: false)
  }

  behind
}

pub fn text_of(tab: BrowserTab, selector: Str) -> Text { tab.texts(css(selector)).join(" | ") }

pub fn asked(tab: BrowserTab) -> Text { text_of(tab, "#expression") }

pub fn heard(tab: BrowserTab) -> Text { text_of(tab, "#announcer") }

pub fn is_asking(tab: BrowserTab) -> Bool { tab.count(css("dialog[open]")) > 0 }

pub fn type_reply(tab: BrowserTab, reply: Str) {
  tab.type("Or type your answer", reply)
  tab.press("enter")
}

// Answers the whole survey as lines such as "(x plus y) times z" say, and the rest with "not sure".
pub fn answer_survey(tab: BrowserTab, groupings: [Text]) {
  while tab.count(css("#expression")) == 1 {
    expression = asked(tab)
    grouping =
      groupings.first_where(it => it.replace("(", "").replace(")", "") == expression) else ""
    tab.press(if grouping.is_empty() { "3" } else if grouping.starts_with("(") { "1" } else { "2" })
  }
}

// Adds a learner, and goes to their questions.
pub fn add_learner(tab: BrowserTab, name: Str) {
  tab.click("Learners")
  tab.type("Name of another learner", name)
  tab.click("Add learner")
  tab.click("Questions")
}

// The tab has to be at Table.
pub fn save_table(tab: BrowserTab, text: Str) {
  tab.type("One line for each level, from the one that goes first", text)
  tab.click("Save table")
}

pub fn link_for(table: Str) -> Text { "/#table={table_link.pack(table)}" }

pub fn follow(tab: BrowserTab, link: Str) {
  tab.visit(link)
  tab.click("Start the questions")
}

// The tab has to be at Learners.
pub fn add_pasted(tab: BrowserTab, text: Str) {
  tab.paste(paste_field, text)
  tab.click("Add these answers")
}

// Goes to Surprises, and gives each pair's rule with how many were surprised, not sure and agreed.
pub fn pair_rows(tab: BrowserTab, within: Str = "main") -> List<Text> {
  tab.click("Surprises")
  tab.texts(css("{within} tbody td")).chunks(4).list().map(row => row.join(" "))
}
