import ./helpers { answers_of, generated_answers, table_of }
import ./question { Side, questions_in }
import ./table_text

const sample = "postfix: is null\nprefix: not, not sure\nleft: divided by, größer"

test "a sheet has a plain line for each answer" {
  answers =
    answers_of(table_of(sample), ["(not y) is null", "x größer (y divided by z)", "not y größer z"])
  expect write(Learner { id: 7, name: "Ada: Jr", answers }) == """
    Answers from: Ada: Jr
    Learner number: 7
    not y is null: not y
    x größer y divided by z: y divided by z
    not y größer z: not sure

    """
}

test "sheets read back, even when they're quoted in a mail" (picks: List<(u8, Side?)>, id: Int) {
  ada = Learner { id, name: "Ada: Jr", answers: generated_answers(table_of(sample), picks) }
  ben = Learner { id: 2, name: "Ben" }
  expect read(write(ada)) == [ada]
  expect read("Hello!\n\n{write(ben)}\n{write(ada)}".replace("\n", "\r\n> ")) == [ben, ada]
}

// Some of the words that a sheet uses for itself, and some whose case or spacing is awkward.
const awkward_words: List<Text> = [
  "not",
  "sure",
  "Answers",
  "from",
  "xy",
  "İ",
  "ΟΣ",
  "7",
  "_",
  "\u{a0}",
]

test "sheets read back whatever the operators are called" (names: [[u8; 2]; 3], chosen: Side?) {
  called =
    names.map(picks => picks.map(at => awkward_words[Int(at) % awkward_words.size]).join(" "))
  table = table_text.read(
    "prefix: {called[0]}\nleft: {called[1]}\npostfix: {called[2]}"
  ).table catch _ {
    return
  }

  learner = Learner {
    id: 1,
    name: "Ada",
    answers: questions_in(table).map(it => Answer.to(it, chosen)),
  }

  expect read(write(learner)) == [learner]
}

test "a sheet reads back whatever its learner is called" (typed: Text) {
  // A field for a name has one line, and the roster trims it.
  name = unicode.trim(typed.replace("\n", "").replace("\r", ""))
  if name.is_blank() { return }
  expect read(write(Learner { id: 1, name })) == [Learner { id: 1, name }]
}

test "a file may begin with a byte order mark" {
  ada = Learner { id: 1, name: "Ada" }
  expect read("\u{feff}{write(ada)}") == [ada]
}

test "a damaged sheet is refused by its line" {
  header = "Answers from: Ada\nLearner number: 7\n"
  expect read("Hello!") fails Problem.no_sheet
  expect read("x plus y times z: x plus y") fails Problem.no_name(1)
  expect read("\nAnswers from: Ada") fails Problem.no_number(2)
  expect read("Answers from: Ada\nnot y plus z: not y") fails Problem.no_number(1)
  for line in [
    "x plus y times z: x plus",
    "x plus y times z",
    "plus: not sure",
    "• not y plus z: not sure",
    "so x plus y times z: not sure",
  ] {
    expect read("{header}{line}") fails Problem.not_an_answer(3)
  }
}

test "a sheet whose first line is damaged isn't skipped as a greeting" {
  ada = "Here are mine. Answers from: Ada\nLearner number: 7\nnot y plus z: not y\n"
  expect read("{ada}Answers from: Ben\nLearner number: 8") fails Problem.no_name(2)
}

test "whichever lines are damaged, no other answer goes missing" (damage: [(u8, Bool); 2]) {
  answers = answers_of(table_of(sample), ["(not y) is null", "not y größer z"])
  learners = List.filled_by(3, id => Learner { id, name: "Ada", answers })
  var lines = learners.map(write).join("").lines().map(line => "{line}")
  for (pick, is_lost) in damage {
    at = Int(pick) % lines.size
    lines[at] = if is_lost { "" } else { "Hello! {lines[at]}" }
  }

  found = read(lines.join("\n")) catch _ { return }
  intact = lines.count(line => answers.any(answer => line == line_for(answer)))
  expect found.sum(learner => learner.answers.size) == intact
}

test "a sheet may have the invisible spaces of a mail, or of files that were joined" {
  (ada, ben) = (Learner { id: 1, name: "Ada" }, Learner { id: 2, name: "Ben" })
  gap = each("\u{a0}\n", ">\u{a0}>\u{a0}", "\u{feff}")
  expect read("{write(ada)}{gap}{write(ben)}") == [ada, ben]
}
