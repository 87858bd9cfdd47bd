import json
import test_tabs { BrowserTab, css, open_tab }
import ../helpers { add_pasted, heard, is_asking, open_with, pair_rows, paste_field, text_of }
import ../rules/roster

with test_tabs

const from_ada = "Answers from: Ada\nLearner number: 7\nnegative y power z: negative y\n"
const cut_short = "not y and z: y an"

test "answers go from a learner's browser to a designer's" {
  learner = open_tab("/", browser: "learner")
  for key in ["1", "2", "3"] { learner.press(key) }
  learner.click("Learners")
  learner.click("Copy my answers")
  learner.click("Download my answers")
  text = learner.copied() else ""
  expect text.lines().size == 5 and learner.downloads().map(file => file.text()) == [text]

  designer = open_tab("/?screen=learners", browser: "designer")
  add_pasted(designer, text)
  expect designer.texts(css(".roster b")) == ["Learner 1", "Learner 1 (2)"]
  expect designer.texts(css(".roster small"))
    == ["0 of 35 questions answered", "3 of 35 questions answered"]
}

test "a learner who sends their answers twice counts once, and an old copy takes none away" {
  tab = open_tab("/?screen=learners")
  var outcomes = List<Text>()
  for text in ["{from_ada}", "{from_ada}", "{from_ada}not y and z: y and z", "{from_ada}"] {
    add_pasted(tab, text)
    outcomes.push(heard(tab))
  }

  nothing = "There’s nothing new from Ada."
  expect outcomes == ["Added Ada, with 1 answer.", nothing, "Updated Ada.", nothing]
  tab.click("Surprises")
  expect tab.texts(css(".stats dd")) == ["1", "2", "2"]
}

test "damaged text adds nobody, and stays in the field" {
  tab = open_tab("/?screen=learners")
  add_pasted(tab, "{from_ada}{cut_short}")
  expect text_of(tab, "#collected") == "Nothing was added. Line 4 isn’t an answer."
  expect tab.count(css(".roster li")) == 1 and tab.value(paste_field) == "{from_ada}{cut_short}"
}

test "answers are opened from a file, and another kind of file is refused" {
  tab = open_tab("/?screen=learners")
  tab.add_file("ada.txt", "text/plain", from_ada.bytes)
  tab.add_file("photo.txt", "text/plain", [255, 216, 255])
  tab.type(css("input[type=file]"), "ada.txt")
  expect heard(tab) == "Added Ada, with 1 answer."
  tab.type(css("input[type=file]"), "photo.txt")
  expect heard(tab).starts_with("photo.txt: There are no answers in that.")
}

test "every learner in one paste is added, with their own answers" {
  tab = open_tab("/?screen=learners")
  add_pasted(tab, "Answers from: Ben\nLearner number: 9223372036854775807\n{from_ada}")
  expect heard(tab) == "Added Ben, with 0 answers. Added Ada, with 1 answer."
  tab.reload()
  expect tab.texts(css(".roster b")) == ["Learner 1", "Ben", "Ada"]
  expect tab.texts(css(".roster small")) == [0, 0, 1].map(n => "{n} of 35 questions answered")
}

test "of two copies that disagree, the designer chooses which is kept" {
  corrected = from_ada.replace(": negative y", ": y power z")
  (choice, outcome, surprises) = each(
    ("Keep what’s here", "Kept the answers from Ada that were here.", "0"),
    ("Replace", "Replaced the answers from Ada.", "1"),
  )

  tab = open_tab("/?screen=learners")
  for text in [corrected, "{from_ada}"] { add_pasted(tab, text) }

  expect tab.is_visible("Replace the answers from Ada?")
  tab.click(choice)
  expect heard(tab) == outcome and tab.is_focused("Add these answers")
  tab.visit("/?screen=surprises")
  expect tab.texts(css(".stats dd")) == ["1", "1", surprises]
}

test "a newer copy can be used even if it's the shorter" {
  tab = open_tab("/?screen=learners")
  corrected = from_ada.replace(": negative y", ": y power z")
  add_pasted(tab, "{from_ada}not y and z: y and z\n{corrected}")
  tab.click("Replace")
  expect heard(tab) == "Added Ada, with 2 answers. Replaced the answers from Ada."
  expect tab.texts(css(".roster small"))[1] == "1 of 35 questions answered"
}

test "someone who hasn't renamed themselves isn't announced as the designer's own learner" {
  tab = open_tab("/?screen=learners")
  add_pasted(tab, from_ada.replace("Ada", "Learner 1"))
  expect heard(tab) == "Added Learner 1 (2), with 1 answer."
}

fn copy_with(name: Str, number: Int, picks: [Bool]) -> Text {
  lines = picks.map(is_left => "not y and z: {if is_left { "not y" } else { "y and z" }}\n")
  "Answers from: {name}\nLearner number: {number}\n{lines.join("")}"
}

type Sender = ada | ben
type Signature = own_name | other_name | default_name
type Sendings = List<(Sender, Signature, [Bool; 2], Bool)> where it.size <= 6

test "each message about a copy names its sender's row, and no other" (sendings: Sendings) {
  tab = open_tab("/?screen=learners")
  var rows = List<Sender>()
  for (sender, signature, picks, is_whole) in sendings {
    name = match signature {
      :own_name => sender.name
      :other_name => "ADA"
      :default_name => "Learner 1"
    }

    add_pasted(tab, copy_with(name, Int(sender), picks.first_items(if is_whole { 2 } else { 1 })))
    if not rows.has(sender) { rows.push(sender) }
    listed = tab.texts(css(".roster b"))[1 + (rows.find(sender) else panic("it was just added"))]
    if is_asking(tab) {
      expect tab.is_visible("Replace the answers from {listed}?")
      tab.click(if is_whole { "Replace" } else { "Keep what’s here" })
    }

    expect [",", ".", " that"].any(after => heard(tab).contains(" {listed}{after}"))
  }
}

test "every file is read, past a bad one, and each conflict needs its own yes" {
  tab = open_tab("/?screen=learners")
  from_ben = from_ada.replace("Ada", "Ben").replace("7", "8")
  add_pasted(tab, from_ada + from_ben)
  tab.add_file("ada.txt", "text/plain", from_ada.replace(": negative y", ": y power z").bytes)
  tab.add_file("note.txt", "text/plain", "{from_ben}{cut_short}".bytes)
  tab.add_file("ben.txt", "text/plain", from_ben.replace(": negative y", ": y power z").bytes)
  tab.drop_files(css(".drop-zone"), ["ada.txt", "note.txt", "ben.txt"])
  expect tab.has_text(css("dialog"), "The copy in ada.txt has 1 answer,")
  tab.click("Replace")
  tab.press("escape")
  expect heard(tab)
    == "Replaced the answers from Ada. note.txt: Line 4 isn’t an answer. Kept the answers from Ben that were here."
  tab.click("Surprises")
  expect text_of(tab, ".tally p") == "Surprised 1 of 2 learners asked."
}

test "a sent copy doesn't bring a final answer back within reach of Undo" {
  later = "not y and z: y and z\n"
  corrected = from_ada.replace(": negative y", ": y power z")
  (sent, left_after_undoing) = each(
    ("{from_ada}", 1),
    ("{from_ada}{later}", 1),
    (corrected, 1),
    (from_ada.replace("negative y power", "{later}negative y power"), 2),
  )

  tab = open_tab("/?screen=learners")
  add_pasted(tab, from_ada)
  for target in ["Switch to Ada", "Ranking", "Questions"] { tab.click(target) }
  tab.press("3")
  tab.click("Learners")
  add_pasted(tab, sent)
  if tab.is_visible("Replace") { tab.click("Replace") }
  tab.click("Questions")
  for _ in 0..3 { tab.press("u") }
  expect text_of(tab, "h2") == "Question {left_after_undoing + 1} of 35"
}

const not_saved = "Not saved. This browser couldn’t store these answers, so keep the copy."

test "answers that the browser has no room for aren't called added, and stay in the field" {
  text = """
    Answers from: Ada
    Learner number: 7
    x plus y times z: not sure
    x plus y times z: y times z
    x times y plus z: y plus z
    x plus y plus z: y plus z
    """
  tab = open_with("left: times\nleft: plus")
  tab.click("Learners")
  tab.set_storage_full(true)
  tab.type(paste_field, text)
  for _ in 0..2 {
    tab.click("Add these answers")
    expect heard(tab).starts_with(not_saved) and text_of(tab, "#collected") == heard(tab)
    expect tab.value(paste_field) == text
  }

  tab.set_storage_full(false)
  tab.click("Add these answers")
  expect heard(tab) == "Saved the answers from Ada." and tab.value(paste_field) == ""
  tab.reload()
  expect tab.texts(css(".roster b")) == ["Learner 1", "Ada"]
  expect tab.texts(css(".roster small"))[1] == "3 of 4 questions answered"
}

test "dropped files that aren't stored say so first, and a bad one is still named" {
  tab = open_tab("/?screen=learners")
  tab.add_file("note.txt", "text/plain", "{from_ada}{cut_short}".bytes)
  tab.add_file("ada.txt", "text/plain", from_ada.bytes)
  tab.set_storage_full(true)
  tab.drop_files(css(".drop-zone"), ["note.txt", "ada.txt"])
  expect heard(tab).starts_with(not_saved) and not heard(tab).contains("Added")
  expect heard(tab).ends_with("note.txt: Line 4 isn’t an answer.")
  tab.drop_files(css(".drop-zone"), ["note.txt"])
  expect heard(tab) == "note.txt: Line 4 isn’t an answer."
}

data Delivery { picks: [Bool; 2], is_whole: Bool, is_file: Bool, replaces: Bool }
type Deliveries = List<(Bool, Delivery)> where it.size <= 5

test "sent answers are reported as taken in just if the browser has them" (deliveries: Deliveries) {
  set_time_limit(120s)
  tab = open_tab("/?screen=learners")
  for at, (is_full, delivery) in deliveries {
    text = copy_with("Ada", 7, delivery.picks.first_items(if delivery.is_whole { 2 } else { 1 }))
    tab.set_storage_full(is_full)
    if delivery.is_file {
      tab.add_file("{at}.txt", "text/plain", text.bytes)
      tab.type(css("input[type=file]"), "{at}.txt")
    } else {
      add_pasted(tab, text)
    }

    is_asked = is_asking(tab)
    if is_asked {
      tab.click(if delivery.replaces { "Replace" } else { "Keep what’s here" })
    }

    is_refused = heard(tab).starts_with(not_saved)
    expect text_of(tab, "#collected") == heard(tab) and (is_full or not is_refused)
    if not delivery.is_file {
      expect tab.value(paste_field) == if is_refused { text } else { "" }
    }

    tab.type(paste_field, "")
    if is_refused { continue }

    stored = json.try_decode<roster.Roster>(tab.stored(:local, "learners") else "")
    ada = stored?.learners.first_where(it => it.id == 7)
    expect ada is not none
    if delivery.replaces or not is_asked {
      expect (ada.map(it => sent_copy.write(it)) else "").starts_with(text)
    }
  }
}

test "a replacement is stored even if another tab deletes its learner while the dialog is open" {
  (other, tab) = (open_tab("/?screen=learners"), open_tab("/?screen=learners"))
  for picks in [[true], [false]] { add_pasted(tab, copy_with("Ada", 7, picks)) }

  for target in ["Delete Ada", "Delete"] { other.click(target) }
  tab.click("Replace")
  expect heard(tab) == "Replaced the answers from Ada."
  tab.reload()
  expect tab.texts(css(".roster small")) == [0, 1].map(n => "{n} of 35 questions answered")
}

test "each file that's opened in turn can replace the last" {
  tab = open_tab("/?screen=learners")
  for at, pick in [true, false, true] {
    tab.add_file("{at}.txt", "text/plain", copy_with("Ada", 7, [pick]).bytes)
    tab.type(css("input[type=file]"), "{at}.txt")
    if at == 0 { continue }
    tab.click("Replace")
    expect heard(tab) == "Replaced the answers from Ada."
  }
}

test "the field says that a whole mail can be pasted" {
  tab = open_tab("/?screen=learners")
  hint = text_of(tab, "#{tab.attribute(paste_field, "aria-describedby") else "none"}")
  expect hint == "You can paste a whole mail, or several." and tab.is_visible(hint)
}

const adas_copy = """
  Answers from: Ada
  Learner number: 7
  x plus y times z: x plus y
  not y equals z: not sure

  """

const short_mail = "Hello,\n{adas_copy}\nThanks,\nAda"

const signed_mail = adas_copy + """
  Viele Grüße
  --
  Ada | Compilers & tools
  Room: 12
  P.S. That was fun :-)
  Sent from my phone
  """

test "a whole mail adds its answers, and none of its own text is kept" {
  tab = open_tab("/?screen=learners")
  add_pasted(tab, each(short_mail, signed_mail))
  expect heard(tab) == "Added Ada, with 2 answers." and text_of(tab, "#collected") == heard(tab)
  expect tab.value(paste_field) == ""
  stored = tab.stored(:local, "learners") else panic("Ada was added")
  expect not ["Hello", "Thanks", "Viele", "Room", "phone"].any(word => stored.contains(word))
  tab.reload()
  expect tab.texts(css(".roster small"))[1] == "2 of 35 questions answered"
  for target in ["Switch to Ada", "Copy my answers"] { tab.click(target) }
  expect tab.copied() == adas_copy
}

test "two mails in one paste each add their own learner" {
  tab = open_tab("/?screen=learners")
  add_pasted(
    tab,
    adas_copy + """
      Thanks,
      Ada

      From: Ben
      Date: 8 January 2027, 09:30
      Subject: Re: operators

      Here are mine.
      Answers from: Ben
      Learner number: 8
      x plus y times z: y times z

      Cheers
      """,
  )
  expect heard(tab) == "Added Ada, with 2 answers. Added Ben, with 1 answer."
  expect pair_rows(tab) == ["“times” goes before “plus” 1 0 1", "“equals” goes before “not” 0 1 0"]
}

test "a reply that quotes an earlier copy adds the newer one" {
  tab = open_tab("/?screen=learners")
  add_pasted(tab, """
    I did one more.
    Answers from: Ada
    Learner number: 7
    x plus y times z: x plus y
    not y equals z: not sure
    x times y plus z: x times y

    On Friday, Ada wrote:
    > Answers from: Ada
    > Learner number: 7
    > x plus y times z: x plus y
    > not y equals z: not sure
    >
    > Thanks,
    > Ada
    """)
  expect heard(tab) == "Added Ada, with 3 answers. There’s nothing new from Ada."
}

test "a whole mail can be opened or dropped, and another signature adds nothing new" {
  tab = open_tab("/?screen=learners")
  tab.add_file("ada.txt", "text/plain", short_mail.replace("\n", "\r\n").bytes)
  if each(true, false) {
    tab.type(css("input[type=file]"), "ada.txt")
  } else {
    tab.drop_files(css(".drop-zone"), ["ada.txt"])
  }

  expect heard(tab) == "Added Ada, with 2 answers."
  add_pasted(tab, signed_mail)
  expect heard(tab) == "There’s nothing new from Ada."
}

test "a file isn't refused for a sign-off that isn't UTF-8" {
  tab = open_tab("/?screen=learners")
  tab.add_file("ada.txt", "text/plain", concat([adas_copy, "Viele Gr", [0xfc, 0xdf], "e"]))
  tab.type(css("input[type=file]"), "ada.txt")
  expect heard(tab) == "Added Ada, with 2 answers."
}

test "a corrected copy with a note after it can replace the first" {
  tab = open_tab("/?screen=learners")
  add_pasted(tab, adas_copy)
  add_pasted(tab, adas_copy.replace(": x plus y", ": y times z") + "Sorry, use this one.")
  expect tab.is_visible("Replace the answers from Ada?")
  expect tab.has_text(css("dialog"), "The pasted copy has 2 answers,")
  tab.click("Replace")
  expect pair_rows(tab).has("“times” goes before “plus” 0 0 1")
}

test "a mail with no answers is refused, and stays in the field" {
  text = "Hello,\nI will do it tomorrow.\nThanks,\nAda"
  tab = open_tab("/?screen=learners")
  add_pasted(tab, text)
  expect heard(tab).starts_with("Nothing was added. There are no answers in that.")
  expect tab.value(paste_field) == text and tab.count(css(".roster li")) == 1
}

const quoted_printable_mail = """
  Subject: operators
  Content-Type: text/plain; charset=UTF-8
  Content-Transfer-Encoding: quoted-printable

  Answers from: Ada
  Learner number: 7
  x plus y fois z: y fois z
  x plus y =C3=A9gal z: y =C3=A9gal z
  x =C3=A9gal y fois z: x =C3=A9gal y

  Merci
  """

const not_added = "looks like an answer, but wasn’t added."

fn add_file(tab: BrowserTab, name: Str, contents: [u8]) {
  tab.add_file(name, "text/plain", contents)
  tab.drop_files(css(".drop-zone"), [name])
}

test "a saved mail's garbled answers are warned of, and can then be pasted" {
  tab = open_with("left: fois\nleft: plus\nleft: égal")
  tab.click("Learners")
  add_file(tab, "a.txt", quoted_printable_mail.bytes)
  expect heard(tab) == "Added Ada, with 1 answer. a.txt: Line 8 {not_added} There are 2 such lines."
  add_pasted(tab, quoted_printable_mail.replace("=C3=A9", "é"))
  expect heard(tab) == "Updated Ada."
  expect tab.texts(css(".roster small"))[1] == "3 of 9 questions answered"
}

test "a last answer in Shift-JIS is warned of" {
  plus: List<u8> = [0x83, 0x76, 0x83, 0x89, 0x83, 0x58]
  legible = "Answers from: Ada\nLearner number: 7\nx times y times z: x times y\n"
  tab = open_with("left: times\nleft: プラス")
  tab.click("Learners")
  add_file(tab, "b.txt", concat([legible, "x ", plus, " y times z: x ", plus, " y\n"]))
  expect heard(tab) == "Added Ada, with 1 answer. b.txt: Line 4 {not_added}"
}

test "a wrapped answer or a run-together copy is warned of, and stays in the field" {
  (after, warning) = each(
    ("x times y\nplus z: x times y", "Line 5 {not_added} There are 2 such lines."),
    (
      "Here you go. Answers from: Ben Learner number: 8 x plus y times z: y times z",
      "Line 5 {not_added}",
    ),
  )

  tab = open_tab("/?screen=learners")
  add_pasted(tab, "{adas_copy}{after}")
  expect heard(tab) == "Added Ada, with 2 answers. {warning}"
  expect text_of(tab, "#collected") == heard(tab) and tab.value(paste_field) == "{adas_copy}{after}"
}

test "a line with just a colon or just a y isn't warned of" {
  tab = open_tab("/?screen=learners")
  add_pasted(tab, "{adas_copy}gracias y saludos\nRoom: 12\nSubject: Re: operators")
  expect heard(tab) == "Added Ada, with 2 answers." and tab.value(paste_field) == ""
}

// Adds the text as a paste, or as a file that has another after it.
fn deliver(tab: BrowserTab, text: Str, is_file: Bool) {
  if not is_file { return add_pasted(tab, text) }
  tab.add_file("a.txt", "text/plain", text.bytes)
  tab.add_file("b.txt", "text/plain", copy_with("Ben", 8, [true]).bytes)
  tab.drop_files(css(".drop-zone"), ["a.txt", "b.txt"])
}

test "whatever becomes of a mail's answers, the outcome ends with its doubtful lines" {
  (known, choice) = each(
    (copy_with("Cy", 9, [true]), ""),
    (copy_with("Ada", 7, [true]), ""),
    (copy_with("Ada", 7, [true, true]), ""),
    (copy_with("Ada", 7, [false]), "Replace"),
    (copy_with("Ada", 7, [false]), "Keep what’s here"),
  )

  (is_file, is_full) = (each(false, true), each(false, true))
  tab = open_tab("/?screen=learners")
  add_pasted(tab, known)
  tab.set_storage_full(is_full)
  text = "Hello,\nSubject: x plus y\n{copy_with("Ada", 7, [true, true])}x times y\nAda"
  deliver(tab, text, is_file)
  if not choice.is_empty() { tab.click(choice) }
  source = if is_file { "a.txt: " } else { "" }
  expect heard(tab).ends_with(". {source}Line 2 {not_added} There are 2 such lines.")
  expect text_of(tab, "#collected") == heard(tab) and (is_file or tab.value(paste_field) == text)
}

const correction = adas_copy.replace(": x plus y", ": y times z")
const agreed = "“times” goes before “plus” 0 0 1"
const passed_over = "Passed over a quoted copy from Ada."

fn quoted(text: Str, mark: Str = "> ") -> Text {
  text.lines().map(line => "{mark}{line}\n").join("")
}

test "a correction that quotes the earlier copy is asked about once, and kept" {
  tab = open_tab("/?screen=learners")
  add_pasted(tab, adas_copy)
  add_pasted(tab, "Sorry, use this one.\n{correction}\nOn Friday, Ada wrote:\n{quoted(adas_copy)}")
  tab.click("Replace")
  expect not is_asking(tab)
  expect heard(tab) == "Replaced the answers from Ada. {passed_over}"
    and tab.value(paste_field) == ""
  expect pair_rows(tab).has(agreed)
}

test "a correction that's the first thing pasted is kept, wherever it quotes the earlier copy" {
  earlier = "On Friday, Ada wrote:\n{quoted(adas_copy)}"
  (text, outcome) = each(
    ("Sorry, use this one.\n{correction}\n{earlier}", "Added Ada, with 2 answers. {passed_over}"),
    ("{earlier}\nSorry, use this one.\n{correction}", "{passed_over} Added Ada, with 2 answers."),
  )

  tab = open_tab("/?screen=learners")
  add_pasted(tab, text)
  expect not is_asking(tab)
  expect heard(tab) == outcome and pair_rows(tab).has(agreed)
}

test "of a correction and an earlier copy that isn't quoted, the dialog says which it means" {
  tab = open_tab("/?screen=learners")
  add_pasted(tab, "Sorry, use this one.\n{correction}\nOriginal message\n{adas_copy}")
  expect tab.has_text(css("dialog"), "The pasted copy has 2 answers, begins at line 8, and")
  tab.click("Keep what’s here")
  expect not is_asking(tab) and pair_rows(tab).has(agreed)
}

// From the least deeply quoted to the most.
table Quoting | mark: Str {
  plain       | ""
  once        | "  > "
  twice       | ">>"
  thrice      | "> > > "
}

data Draft { sender: Sender, quoting: Quoting, picks: List<Bool>, replaces: Bool }
  where 1 <= picks.size <= 2

type Thread = List<Draft> where 1 <= it.size <= 4

fn disagree(a: [Bool], b: [Bool]) -> Bool {
  a[0] != b[0] or (a.size + b.size == 4 and a[1] != b[1])
}

test "a thread's copies are taken in turn, but for those that a less quoted one disagrees with" (
  thread: Thread,
) {
  set_time_limit(120s)
  var text = "", first_lines = List<Int>()
  for draft in thread {
    first_lines.push(text.lines().size + 1)
    sent = copy_with(draft.sender.name, Int(draft.sender), draft.picks)
    text.add(quoted("{sent}Thanks,", mark: draft.quoting.mark))
  }

  tab = open_tab("/?screen=learners")
  add_pasted(tab, text)
  var kept = Map<Text, List<Bool>>(), sentences = List<Text>()
  for at, draft in thread {
    (name, answers) = (draft.sender.name, draft.picks.size.with_noun("answer", "answers"))
    copies = thread.filter(it => it.sender == draft.sender)
    known = kept.get(name) else []
    if copies.any(it => Int(it.quoting) < Int(draft.quoting) and disagree(it.picks, draft.picks)) {
      sentences.push("Passed over a quoted copy from {name}.")
    } else if known.is_empty() {
      sentences.push("Added {name}, with {answers}.")
      kept[name] = draft.picks
    } else if disagree(known, draft.picks) {
      expect tab.has_text(css("dialog"), "has {answers}, begins at line {first_lines[at]}, and")
      tab.click(if draft.replaces { "Replace" } else { "Keep what’s here" })
      if draft.replaces {
        sentences.push("Replaced the answers from {name}.")
        kept[name] = draft.picks
      } else {
        sentences.push("Kept the answers from {name} that were here.")
      }
    } else if draft.picks.size > known.size {
      sentences.push("Updated {name}.")
      kept[name] = draft.picks
    } else {
      sentences.push("There’s nothing new from {name}.")
    }
  }

  expect not is_asking(tab)
  expect heard(tab) == sentences.join(" ") and tab.value(paste_field) == ""
  stored = json.decode<roster.Roster>(tab.stored(:local, "learners") else "")
  for learner in stored.learners[1..] {
    expect sent_copy.write(learner)
      == copy_with(learner.name, learner.id, kept.get(learner.name) else [])
  }
}

test "a quoted copy is put down to its learner's listed name, even if nothing can be saved" {
  (is_file, is_full) = (each(false, true), each(false, true))
  tab = open_tab("/?screen=learners")
  tab.set_storage_full(is_full)
  deliver(tab, "{quoted(adas_copy)}{correction}".replace("Ada", "Learner 1"), is_file)
  remark = "Passed over a quoted copy from Learner 1 (2)."
  expect heard(tab).starts_with(if is_full { not_saved } else { remark })
  expect heard(tab).contains(remark) and not heard(tab).contains(not_added)
}

test "a quoted copy in another file is still asked about, with no line" {
  tab = open_tab("/?screen=learners")
  tab.add_file("new.txt", "text/plain", correction.bytes)
  tab.add_file("old.txt", "text/plain", quoted(adas_copy).bytes)
  tab.drop_files(css(".drop-zone"), ["new.txt", "old.txt"])
  expect tab.has_text(css("dialog"), "The copy in old.txt has 2 answers, and disagrees")
}

test "each dropped file has its remark in turn, and then each has its warning" {
  tab = open_tab("/?screen=learners")
  from_ben = "Subject: x plus y\nAnswers from: Ben\nLearner number: 8\nx plus y times z: y times z"
  tab.add_file("a.txt", "text/plain", "{adas_copy}x times y".bytes)
  tab.add_file("b.txt", "text/plain", "Hello".bytes)
  tab.add_file("c.txt", "text/plain", from_ben.bytes)
  tab.drop_files(css(".drop-zone"), ["a.txt", "b.txt", "c.txt"])
  expect heard(tab)
    == [
      "Added Ada, with 2 answers.",
      "b.txt: There are no answers in that. They begin with a line such as “Answers from: Ada”.",
      "Added Ben, with 1 answer.",
      "a.txt: Line 5 looks like an answer, but wasn’t added.",
      "c.txt: Line 1 looks like an answer, but wasn’t added.",
    ].join(" ")
}

test "a replacement that isn't stored still says what was passed over" {
  tab = open_tab("/?screen=learners")
  add_pasted(tab, adas_copy)
  tab.set_storage_full(true)
  text = "{quoted(adas_copy)}{correction}x times y"
  add_pasted(tab, text)
  expect tab.has_text(css("dialog"), "The pasted copy has 2 answers, begins at line 5, and")
  tab.click("Replace")
  expect heard(tab)
    == "{not_saved} They only count until the page is closed. {passed_over} Line 9 {not_added}"
  expect tab.value(paste_field) == text
}

test "a copy needs its first line and a number, but not a name" {
  (text, outcome) = each(
    (
      "Learner number: 7\n{adas_copy}",
      "Nothing was added. Line 1 has to come after a line that begins with “Answers from:”.",
    ),
    (
      "Answers from: Ada\nThanks",
      "Nothing was added. Line 1 has to be followed by the learner’s number.",
    ),
    (adas_copy.replace(" Ada", ""), "Added Learner, with 2 answers."),
  )

  tab = open_tab("/?screen=learners")
  add_pasted(tab, text)
  expect heard(tab) == outcome
}
