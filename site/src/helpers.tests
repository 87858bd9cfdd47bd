import json
import test_tabs { BrowserTab, css, open_tab }

pub fn open_with(table: Str) -> BrowserTab {
  tab = open_tab("/")
  tab.store(:local, "table", json.quote(table))
  tab.reload()
  tab
}

pub fn text_of(tab: BrowserTab, selector: Str) -> Text { tab.texts(css(selector)).join(" | ") }

pub fn asked(tab: BrowserTab) -> Text { text_of(tab, "#expression") }

pub fn heard(tab: BrowserTab) -> Text { text_of(tab, "#announcer") }

pub fn type_reply(tab: BrowserTab, reply: Str) {
  tab.type("Or type your answer", reply)
  tab.press("enter")
}
