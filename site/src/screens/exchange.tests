// Sending answers and adding them. The other exchange_ files test whole mails, copies that disagree
// and storage that's full.
import test_tabs { css, open_tab }
import ../helpers { add_pasted, heard, is_asking }
import ./exchange_helpers { Sender, adas_copy, copy_with, from_ada }

with test_tabs

// From a learner to the designers.

test "answers go from a learner's browser to a designer's" {
  learner = open_tab("/", browser: "learner")
  for key in ["1", "2", "3"] { learner.press(key) }
  learner.click("Learners")
  learner.click("Copy my answers")
  learner.click("Download my answers")
  text = learner.copied() else ""
  expect text.lines().size == 5 and learner.downloads().map(file => file.text()) == [text]

  designer = open_tab("/?screen=learners", browser: "designer")
  add_pasted(designer, text)
  expect designer.texts(css(".roster b")) == ["Learner 1", "Learner 1 (2)"]
  expect designer.texts(css(".roster small"))
    == ["0 of 35 questions answered", "3 of 35 questions answered"]
}

test "every learner in one paste is added, with their own answers" {
  tab = open_tab("/?screen=learners")
  add_pasted(tab, "Answers from: Ben\nLearner number: 9223372036854775807\n{from_ada}")
  expect heard(tab) == "Added Ben, with 0 answers. Added Ada, with 1 answer."
  tab.reload()
  expect tab.texts(css(".roster b")) == ["Learner 1", "Ben", "Ada"]
  expect tab.texts(css(".roster small")) == [0, 0, 1].map(n => "{n} of 35 questions answered")
}

test "a learner who sends their answers twice counts once, and an old copy takes none away" {
  tab = open_tab("/?screen=learners")
  var outcomes = List<Text>()
  for text in ["{from_ada}", "{from_ada}", "{from_ada}not y and z: y and z", "{from_ada}"] {
    add_pasted(tab, text)
    outcomes.push(heard(tab))
  }

  nothing = "There’s nothing new from Ada."
  expect outcomes == ["Added Ada, with 1 answer.", nothing, "Updated Ada.", nothing]
  tab.click("Surprises")
  expect tab.texts(css(".stats dd")) == ["1", "2", "2"]
}

// What the outcome calls a learner.

test "someone who hasn't renamed themselves isn't announced as the designer's own learner" {
  tab = open_tab("/?screen=learners")
  add_pasted(tab, from_ada.replace("Ada", "Learner 1"))
  expect heard(tab) == "Added Learner 1 (2), with 1 answer."
}

type Signature = own_name | other_name | default_name
type Sendings = List<(Sender, Signature, [Bool; 2], Bool)> where it.size <= 6

test "each message about a copy names its sender's row, and no other" (sendings: Sendings) {
  tab = open_tab("/?screen=learners")
  var rows = List<Sender>()
  for (sender, signature, picks, is_whole) in sendings {
    name = match signature {
      :own_name => sender.name
      :other_name => "ADA"
      :default_name => "Learner 1"
    }

    add_pasted(tab, copy_with(name, Int(sender), picks.first_items(if is_whole { 2 } else { 1 })))
    if not rows.has(sender) { rows.push(sender) }
    listed = tab.texts(css(".roster b"))[1 + (rows.find(sender) else panic("it was just added"))]
    if is_asking(tab) {
      expect tab.is_visible("Replace the answers from {listed}?")
      tab.click(if is_whole { "Replace" } else { "Keep what’s here" })
    }

    expect [",", ".", " that"].any(after => heard(tab).contains(" {listed}{after}"))
  }
}

// Files.

test "answers are opened from a file, and another kind of file is refused" {
  tab = open_tab("/?screen=learners")
  tab.add_file("ada.txt", "text/plain", from_ada.bytes)
  tab.add_file("photo.txt", "text/plain", [255, 216, 255])
  tab.type(css("input[type=file]"), "ada.txt")
  expect heard(tab) == "Added Ada, with 1 answer."
  tab.type(css("input[type=file]"), "photo.txt")
  expect heard(tab).starts_with("photo.txt: There are no answers in that.")
}

test "each dropped file has its remark in turn, and then each has its warning" {
  tab = open_tab("/?screen=learners")
  from_ben = "Subject: x plus y\nAnswers from: Ben\nLearner number: 8\nx plus y times z: y times z"
  tab.add_file("a.txt", "text/plain", "{adas_copy}x times y".bytes)
  tab.add_file("b.txt", "text/plain", "Hello".bytes)
  tab.add_file("c.txt", "text/plain", from_ben.bytes)
  tab.drop_files(css(".drop-zone"), ["a.txt", "b.txt", "c.txt"])
  expect heard(tab)
    == [
      "Added Ada, with 2 answers.",
      "b.txt: There are no answers in that. They begin with a line such as “Answers from: Ada”.",
      "Added Ben, with 1 answer.",
      "a.txt: Line 5 looks like an answer, but wasn’t added.",
      "c.txt: Line 1 looks like an answer, but wasn’t added.",
    ].join(" ")
}
