// Two copies from one learner that disagree.
import json
import test_tabs { css, open_tab }
import ../helpers { add_pasted, heard, is_asking, pair_rows, paste_field, text_of }
import ../rules/roster
import ../rules/sent_copy
import ./exchange_helpers {
  Sender, adas_copy, copy_with, correction, cut_short, deliver, from_ada, not_added, not_saved,
  passed_over, quoted,
}

with test_tabs

const agreed = "“times” goes before “plus” 0 0 1"

// The designer chooses which is kept.

test "of two copies that disagree, the designer chooses which is kept" {
  corrected = from_ada.replace(": negative y", ": y power z")
  (choice, outcome, surprises) = each(
    ("Keep what’s here", "Kept the answers from Ada that were here.", "0"),
    ("Replace", "Replaced the answers from Ada.", "1"),
  )

  tab = open_tab("/?screen=learners")
  for text in [corrected, "{from_ada}"] { add_pasted(tab, text) }

  expect tab.is_visible("Replace the answers from Ada?")
  tab.click(choice)
  expect heard(tab) == outcome and tab.is_focused("Add these answers")
  tab.visit("/?screen=surprises")
  expect tab.texts(css(".stats dd")) == ["1", "1", surprises]
}

test "a newer copy can be used even if it's the shorter" {
  tab = open_tab("/?screen=learners")
  corrected = from_ada.replace(": negative y", ": y power z")
  add_pasted(tab, "{from_ada}not y and z: y and z\n{corrected}")
  tab.click("Replace")
  expect heard(tab) == "Added Ada, with 2 answers. Replaced the answers from Ada."
  expect tab.texts(css(".roster small"))[1] == "1 of 35 questions answered"
}

test "a corrected copy with a note after it can replace the first" {
  tab = open_tab("/?screen=learners")
  add_pasted(tab, adas_copy)
  add_pasted(tab, adas_copy.replace(": x plus y", ": y times z") + "Sorry, use this one.")
  expect tab.is_visible("Replace the answers from Ada?")
  expect tab.has_text(css("dialog"), "The pasted copy has 2 answers,")
  tab.click("Replace")
  expect pair_rows(tab).has("“times” goes before “plus” 0 0 1")
}

test "of a correction and an earlier copy that isn't quoted, the dialog says which it means" {
  tab = open_tab("/?screen=learners")
  add_pasted(tab, "Sorry, use this one.\n{correction}\nOriginal message\n{adas_copy}")
  expect tab.has_text(css("dialog"), "The pasted copy has 2 answers, begins at line 8, and")
  tab.click("Keep what’s here")
  expect not is_asking(tab) and pair_rows(tab).has(agreed)
}

test "every file is read, past a bad one, and each conflict needs its own yes" {
  tab = open_tab("/?screen=learners")
  from_ben = from_ada.replace("Ada", "Ben").replace("7", "8")
  add_pasted(tab, from_ada + from_ben)
  tab.add_file("ada.txt", "text/plain", from_ada.replace(": negative y", ": y power z").bytes)
  tab.add_file("note.txt", "text/plain", "{from_ben}{cut_short}".bytes)
  tab.add_file("ben.txt", "text/plain", from_ben.replace(": negative y", ": y power z").bytes)
  tab.drop_files(css(".drop-zone"), ["ada.txt", "note.txt", "ben.txt"])
  expect tab.has_text(css("dialog"), "The copy in ada.txt has 1 answer,")
  tab.click("Replace")
  tab.press("escape")
  expect heard(tab)
    == "Replaced the answers from Ada. note.txt: Line 4 isn’t an answer. Kept the answers from Ben that were here."
  tab.click("Surprises")
  expect text_of(tab, ".tally p") == "Surprised 1 of 2 learners asked."
}

test "each file that's opened in turn can replace the last" {
  tab = open_tab("/?screen=learners")
  for at, pick in [true, false, true] {
    tab.add_file("{at}.txt", "text/plain", copy_with("Ada", 7, [pick]).bytes)
    tab.type(css("input[type=file]"), "{at}.txt")
    if at == 0 { continue }
    tab.click("Replace")
    expect heard(tab) == "Replaced the answers from Ada."
  }
}

test "a replacement is stored even if another tab deletes its learner while the dialog is open" {
  (other, tab) = (open_tab("/?screen=learners"), open_tab("/?screen=learners"))
  for picks in [[true], [false]] { add_pasted(tab, copy_with("Ada", 7, picks)) }

  for target in ["Delete Ada", "Delete"] { other.click(target) }
  tab.click("Replace")
  expect heard(tab) == "Replaced the answers from Ada."
  tab.reload()
  expect tab.texts(css(".roster small")) == [0, 1].map(n => "{n} of 35 questions answered")
}

test "a sent copy doesn't bring a final answer back within reach of Undo" {
  later = "not y and z: y and z\n"
  corrected = from_ada.replace(": negative y", ": y power z")
  (sent, left_after_undoing) = each(
    ("{from_ada}", 1),
    ("{from_ada}{later}", 1),
    (corrected, 1),
    (from_ada.replace("negative y power", "{later}negative y power"), 2),
  )

  tab = open_tab("/?screen=learners")
  add_pasted(tab, from_ada)
  for target in ["Switch to Ada", "Ranking", "Questions"] { tab.click(target) }
  tab.press("3")
  tab.click("Learners")
  add_pasted(tab, sent)
  if tab.is_visible("Replace") { tab.click("Replace") }
  tab.click("Questions")
  for _ in 0..3 { tab.press("u") }
  expect text_of(tab, "h2") == "Question {left_after_undoing + 1} of 35"
}

// A quoted copy gives way to a less quoted one in the same text.

test "a reply that quotes an earlier copy adds the newer one" {
  tab = open_tab("/?screen=learners")
  add_pasted(tab, """
    I did one more.
    Answers from: Ada
    Learner number: 7
    x plus y times z: x plus y
    not y equals z: not sure
    x times y plus z: x times y

    On Friday, Ada wrote:
    > Answers from: Ada
    > Learner number: 7
    > x plus y times z: x plus y
    > not y equals z: not sure
    >
    > Thanks,
    > Ada
    """)
  expect heard(tab) == "Added Ada, with 3 answers. There’s nothing new from Ada."
}

test "a correction that quotes the earlier copy is asked about once, and kept" {
  tab = open_tab("/?screen=learners")
  add_pasted(tab, adas_copy)
  add_pasted(tab, "Sorry, use this one.\n{correction}\nOn Friday, Ada wrote:\n{quoted(adas_copy)}")
  tab.click("Replace")
  expect not is_asking(tab)
  expect heard(tab) == "Replaced the answers from Ada. {passed_over}"
    and tab.value(paste_field) == ""
  expect pair_rows(tab).has(agreed)
}

test "a correction that's the first thing pasted is kept, wherever it quotes the earlier copy" {
  earlier = "On Friday, Ada wrote:\n{quoted(adas_copy)}"
  (text, outcome) = each(
    ("Sorry, use this one.\n{correction}\n{earlier}", "Added Ada, with 2 answers. {passed_over}"),
    ("{earlier}\nSorry, use this one.\n{correction}", "{passed_over} Added Ada, with 2 answers."),
  )

  tab = open_tab("/?screen=learners")
  add_pasted(tab, text)
  expect not is_asking(tab)
  expect heard(tab) == outcome and pair_rows(tab).has(agreed)
}

test "a quoted copy is put down to its learner's listed name, even if nothing can be saved" {
  (is_file, is_full) = (each(false, true), each(false, true))
  tab = open_tab("/?screen=learners")
  tab.set_storage_full(is_full)
  deliver(tab, "{quoted(adas_copy)}{correction}".replace("Ada", "Learner 1"), is_file)
  remark = "Passed over a quoted copy from Learner 1 (2)."
  expect heard(tab).starts_with(if is_full { not_saved } else { remark })
  expect heard(tab).contains(remark) and not heard(tab).contains(not_added)
}

test "a quoted copy in another file is still asked about, with no line" {
  tab = open_tab("/?screen=learners")
  tab.add_file("new.txt", "text/plain", correction.bytes)
  tab.add_file("old.txt", "text/plain", quoted(adas_copy).bytes)
  tab.drop_files(css(".drop-zone"), ["new.txt", "old.txt"])
  expect tab.has_text(css("dialog"), "The copy in old.txt has 2 answers, and disagrees")
}

// From the least deeply quoted to the most.
table Quoting | mark: Str {
  plain       | ""
  once        | "  > "
  twice       | ">>"
  thrice      | "> > > "
}

data Draft { sender: Sender, quoting: Quoting, picks: List<Bool>, replaces: Bool }
  where 1 <= picks.size <= 2

type Thread = List<Draft> where 1 <= it.size <= 4

fn disagree(a: [Bool], b: [Bool]) -> Bool {
  a[0] != b[0] or (a.size + b.size == 4 and a[1] != b[1])
}

test "a thread's copies are taken in turn, but for those that a less quoted one disagrees with" (
  thread: Thread,
) {
  set_time_limit(120s)
  var text = "", first_lines = List<Int>()
  for draft in thread {
    first_lines.push(text.lines().size + 1)
    sent = copy_with(draft.sender.name, Int(draft.sender), draft.picks)
    text.add(quoted("{sent}Thanks,", mark: draft.quoting.mark))
  }

  tab = open_tab("/?screen=learners")
  add_pasted(tab, text)
  var kept = Map<Text, List<Bool>>(), sentences = List<Text>()
  for at, draft in thread {
    (name, answers) = (draft.sender.name, draft.picks.size.with_noun("answer", "answers"))
    copies = thread.filter(it => it.sender == draft.sender)
    known = kept.get(name) else []
    if copies.any(it => Int(it.quoting) < Int(draft.quoting) and disagree(it.picks, draft.picks)) {
      sentences.push("Passed over a quoted copy from {name}.")
    } else if known.is_empty() {
      sentences.push("Added {name}, with {answers}.")
      kept[name] = draft.picks
    } else if disagree(known, draft.picks) {
      expect tab.has_text(css("dialog"), "has {answers}, begins at line {first_lines[at]}, and")
      tab.click(if draft.replaces { "Replace" } else { "Keep what’s here" })
      if draft.replaces {
        sentences.push("Replaced the answers from {name}.")
        kept[name] = draft.picks
      } else {
        sentences.push("Kept the answers from {name} that were here.")
      }
    } else if draft.picks.size > known.size {
      sentences.push("Updated {name}.")
      kept[name] = draft.picks
    } else {
      sentences.push("There’s nothing new from {name}.")
    }
  }

  expect not is_asking(tab)
  expect heard(tab) == sentences.join(" ") and tab.value(paste_field) == ""
  stored = json.decode<roster.Roster>(tab.stored(:local, "learners") else "")
  for learner in stored.learners[1..] {
    expect sent_copy.write(learner)
      == copy_with(learner.name, learner.id, kept.get(learner.name) else [])
  }
}
