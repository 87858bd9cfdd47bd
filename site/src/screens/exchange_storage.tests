// Sent answers are only called added once the browser has stored them.
import json
import test_tabs { css, open_tab }
import ../helpers { add_pasted, heard, is_asking, open_with, paste_field, text_of }
import ../rules/roster
import ../rules/sent_copy
import ./exchange_helpers {
  adas_copy, copy_with, correction, cut_short, from_ada, not_added, not_saved, passed_over, quoted,
}

with test_tabs

test "answers that the browser has no room for aren't called added, and stay in the field" {
  text = """
    Answers from: Ada
    Learner number: 7
    x plus y times z: not sure
    x plus y times z: y times z
    x times y plus z: y plus z
    x plus y plus z: y plus z
    """
  tab = open_with("left: times\nleft: plus")
  tab.click("Learners")
  tab.set_storage_full(true)
  tab.type(paste_field, text)
  for _ in 0..2 {
    tab.click("Add these answers")
    expect heard(tab).starts_with(not_saved) and text_of(tab, "#collected") == heard(tab)
    expect tab.value(paste_field) == text
  }

  tab.set_storage_full(false)
  tab.click("Add these answers")
  expect heard(tab) == "Saved the answers from Ada." and tab.value(paste_field) == ""
  tab.reload()
  expect tab.texts(css(".roster b")) == ["Learner 1", "Ada"]
  expect tab.texts(css(".roster small"))[1] == "3 of 4 questions answered"
}

test "dropped files that aren't stored say so first, and a bad one is still named" {
  tab = open_tab("/?screen=learners")
  tab.add_file("note.txt", "text/plain", "{from_ada}{cut_short}".bytes)
  tab.add_file("ada.txt", "text/plain", from_ada.bytes)
  tab.set_storage_full(true)
  tab.drop_files(css(".drop-zone"), ["note.txt", "ada.txt"])
  expect heard(tab).starts_with(not_saved) and not heard(tab).contains("Added")
  expect heard(tab).ends_with("note.txt: Line 4 isn’t an answer.")
  tab.drop_files(css(".drop-zone"), ["note.txt"])
  expect heard(tab) == "note.txt: Line 4 isn’t an answer."
}

test "a replacement that isn't stored still says what was passed over" {
  tab = open_tab("/?screen=learners")
  add_pasted(tab, adas_copy)
  tab.set_storage_full(true)
  text = "{quoted(adas_copy)}{correction}x times y"
  add_pasted(tab, text)
  expect tab.has_text(css("dialog"), "The pasted copy has 2 answers, begins at line 5, and")
  tab.click("Replace")
  expect heard(tab)
    == "{not_saved} They only count until the page is closed. {passed_over} Line 9 {not_added}"
  expect tab.value(paste_field) == text
}

data Delivery { picks: [Bool; 2], is_whole: Bool, is_file: Bool, replaces: Bool }
type Deliveries = List<(Bool, Delivery)> where it.size <= 5

test "sent answers are reported as taken in just if the browser has them" (deliveries: Deliveries) {
  set_time_limit(120s)
  tab = open_tab("/?screen=learners")
  for at, (is_full, delivery) in deliveries {
    text = copy_with("Ada", 7, delivery.picks.first_items(if delivery.is_whole { 2 } else { 1 }))
    tab.set_storage_full(is_full)
    if delivery.is_file {
      tab.add_file("{at}.txt", "text/plain", text.bytes)
      tab.type(css("input[type=file]"), "{at}.txt")
    } else {
      add_pasted(tab, text)
    }

    is_asked = is_asking(tab)
    if is_asked {
      tab.click(if delivery.replaces { "Replace" } else { "Keep what’s here" })
    }

    is_refused = heard(tab).starts_with(not_saved)
    expect text_of(tab, "#collected") == heard(tab) and (is_full or not is_refused)
    if not delivery.is_file {
      expect tab.value(paste_field) == if is_refused { text } else { "" }
    }

    tab.type(paste_field, "")
    if is_refused { continue }

    stored = json.try_decode<roster.Roster>(tab.stored(:local, "learners") else "")
    ada = stored?.learners.first_where(it => it.id == 7)
    expect ada is not none
    if delivery.replaces or not is_asked {
      expect (ada.map(it => sent_copy.write(it)) else "").starts_with(text)
    }
  }
}
