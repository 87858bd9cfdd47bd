// A mail's own text is passed over, a damaged copy is refused, and a line in doubt is warned of.
import test_tabs { BrowserTab, css, open_tab }
import ../helpers { add_pasted, heard, open_with, pair_rows, paste_field, text_of }
import ./exchange_helpers { adas_copy, copy_with, cut_short, deliver, from_ada, not_added, quoted }

with test_tabs

// What's passed over.

const short_mail = "Hello,\n{adas_copy}\nThanks,\nAda"

const signed_mail = adas_copy + """
  Viele Grüße
  --
  Ada | Compilers & tools
  Room: 12
  P.S. That was fun :-)
  Sent from my phone
  """

test "the field says that a whole mail can be pasted" {
  tab = open_tab("/?screen=learners")
  hint = text_of(tab, "#{tab.attribute(paste_field, "aria-describedby") else "none"}")
  expect hint == "You can paste a whole mail, or several." and tab.is_visible(hint)
}

test "a whole mail adds its answers, and none of its own text is kept" {
  tab = open_tab("/?screen=learners")
  add_pasted(tab, each(short_mail, signed_mail))
  expect heard(tab) == "Added Ada, with 2 answers." and text_of(tab, "#collected") == heard(tab)
  expect tab.value(paste_field) == ""
  stored = tab.stored(:local, "learners") else panic("Ada was added")
  expect not ["Hello", "Thanks", "Viele", "Room", "phone"].any(word => stored.contains(word))
  tab.reload()
  expect tab.texts(css(".roster small"))[1] == "2 of 35 questions answered"
  for target in ["Switch to Ada", "Copy my answers"] { tab.click(target) }
  expect tab.copied() == adas_copy
}

test "two mails in one paste each add their own learner" {
  tab = open_tab("/?screen=learners")
  add_pasted(
    tab,
    adas_copy + """
      Thanks,
      Ada

      From: Ben
      Date: 8 January 2027, 09:30
      Subject: Re: operators

      Here are mine.
      Answers from: Ben
      Learner number: 8
      x plus y times z: y times z

      Cheers
      """,
  )
  expect heard(tab) == "Added Ada, with 2 answers. Added Ben, with 1 answer."
  expect pair_rows(tab) == ["“times” goes before “plus” 1 0 1", "“equals” goes before “not” 0 1 0"]
}

test "a whole mail can be opened or dropped, and another signature adds nothing new" {
  tab = open_tab("/?screen=learners")
  tab.add_file("ada.txt", "text/plain", short_mail.replace("\n", "\r\n").bytes)
  if each(true, false) {
    tab.type(css("input[type=file]"), "ada.txt")
  } else {
    tab.drop_files(css(".drop-zone"), ["ada.txt"])
  }

  expect heard(tab) == "Added Ada, with 2 answers."
  add_pasted(tab, signed_mail)
  expect heard(tab) == "There’s nothing new from Ada."
}

test "a file isn't refused for a sign-off that isn't UTF-8" {
  tab = open_tab("/?screen=learners")
  tab.add_file("ada.txt", "text/plain", concat([adas_copy, "Viele Gr", [0xfc, 0xdf], "e"]))
  tab.type(css("input[type=file]"), "ada.txt")
  expect heard(tab) == "Added Ada, with 2 answers."
}

// What's refused.

test "a mail with no answers is refused, and stays in the field" {
  text = "Hello,\nI will do it tomorrow.\nThanks,\nAda"
  tab = open_tab("/?screen=learners")
  add_pasted(tab, text)
  expect heard(tab).starts_with("Nothing was added. There are no answers in that.")
  expect tab.value(paste_field) == text and tab.count(css(".roster li")) == 1
}

test "a copy needs its first line and a number, but not a name" {
  (text, outcome) = each(
    (
      "Learner number: 7\n{adas_copy}",
      "Nothing was added. Line 1 has to come after a line that begins with “Answers from:”.",
    ),
    (
      "Answers from: Ada\nThanks",
      "Nothing was added. Line 1 has to be followed by the learner’s number.",
    ),
    (adas_copy.replace(" Ada", ""), "Added Learner, with 2 answers."),
  )

  tab = open_tab("/?screen=learners")
  add_pasted(tab, text)
  expect heard(tab) == outcome
}

test "damaged text adds nobody, and stays in the field" {
  tab = open_tab("/?screen=learners")
  add_pasted(tab, "{from_ada}{cut_short}")
  expect text_of(tab, "#collected") == "Nothing was added. Line 4 isn’t an answer."
  expect tab.count(css(".roster li")) == 1 and tab.value(paste_field) == "{from_ada}{cut_short}"
}

// What's warned of.

const quoted_printable_mail = """
  Subject: operators
  Content-Type: text/plain; charset=UTF-8
  Content-Transfer-Encoding: quoted-printable

  Answers from: Ada
  Learner number: 7
  x plus y fois z: y fois z
  x plus y =C3=A9gal z: y =C3=A9gal z
  x =C3=A9gal y fois z: x =C3=A9gal y

  Merci
  """

fn add_file(tab: BrowserTab, name: Str, contents: [u8]) {
  tab.add_file(name, "text/plain", contents)
  tab.drop_files(css(".drop-zone"), [name])
}

test "a saved mail's garbled answers are warned of, and can then be pasted" {
  tab = open_with("left: fois\nleft: plus\nleft: égal")
  tab.click("Learners")
  add_file(tab, "a.txt", quoted_printable_mail.bytes)
  expect heard(tab) == "Added Ada, with 1 answer. a.txt: Line 8 {not_added} There are 2 such lines."
  add_pasted(tab, quoted_printable_mail.replace("=C3=A9", "é"))
  expect heard(tab) == "Updated Ada."
  expect tab.texts(css(".roster small"))[1] == "3 of 9 questions answered"
}

test "a last answer in Shift-JIS is warned of" {
  plus: List<u8> = [0x83, 0x76, 0x83, 0x89, 0x83, 0x58]
  legible = "Answers from: Ada\nLearner number: 7\nx times y times z: x times y\n"
  tab = open_with("left: times\nleft: プラス")
  tab.click("Learners")
  add_file(tab, "b.txt", concat([legible, "x ", plus, " y times z: x ", plus, " y\n"]))
  expect heard(tab) == "Added Ada, with 1 answer. b.txt: Line 4 {not_added}"
}

test "a wrapped answer or a run-together copy is warned of, and stays in the field" {
  (after, warning) = each(
    ("x times y\nplus z: x times y", "Line 5 {not_added} There are 2 such lines."),
    (
      "Here you go. Answers from: Ben Learner number: 8 x plus y times z: y times z",
      "Line 5 {not_added}",
    ),
  )

  tab = open_tab("/?screen=learners")
  add_pasted(tab, "{adas_copy}{after}")
  expect heard(tab) == "Added Ada, with 2 answers. {warning}"
  expect text_of(tab, "#collected") == heard(tab) and tab.value(paste_field) == "{adas_copy}{after}"
}

test "a line with just a colon or just a y isn't warned of" {
  tab = open_tab("/?screen=learners")
  add_pasted(tab, "{adas_copy}gracias y saludos\nRoom: 12\nSubject: Re: operators")
  expect heard(tab) == "Added Ada, with 2 answers." and tab.value(paste_field) == ""
}

test "whatever becomes of a mail's answers, the outcome ends with its doubtful lines" {
  (known, choice) = each(
    (copy_with("Cy", 9, [true]), ""),
    (copy_with("Ada", 7, [true]), ""),
    (copy_with("Ada", 7, [true, true]), ""),
    (copy_with("Ada", 7, [false]), "Replace"),
    (copy_with("Ada", 7, [false]), "Keep what’s here"),
  )

  (is_file, is_full) = (each(false, true), each(false, true))
  tab = open_tab("/?screen=learners")
  add_pasted(tab, known)
  tab.set_storage_full(is_full)
  text = "Hello,\nSubject: x plus y\n{copy_with("Ada", 7, [true, true])}x times y\nAda"
  deliver(tab, text, is_file)
  if not choice.is_empty() { tab.click(choice) }
  source = if is_file { "a.txt: " } else { "" }
  expect heard(tab).ends_with(". {source}Line 2 {not_added} There are 2 such lines.")
  expect text_of(tab, "#collected") == heard(tab) and (is_file or tab.value(paste_field) == text)
}
