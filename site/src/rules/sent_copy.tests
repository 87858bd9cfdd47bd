import ./helpers { answers_of, generated_answers, table_of }
import ./question { Side, questions_in }
import ./table_text

const sample = "postfix: is null\nprefix: not, not sure\nleft: divided by, größer"

fn learners_in(text: Str) -> List<Learner> { read(text).copies.map(it => it.learner) }

test "a copy has a plain line for each answer" {
  answers =
    answers_of(table_of(sample), ["(not y) is null", "x größer (y divided by z)", "not y größer z"])
  expect write(Learner { id: 7, name: "Ada: Jr", answers }) == """
    Answers from: Ada: Jr
    Learner number: 7
    not y is null: not y
    x größer y divided by z: y divided by z
    not y größer z: not sure

    """
}

test "copies read back, even when they're quoted in a mail" (picks: List<(u8, Side?)>, id: Int) {
  ada = Learner { id, name: "Ada: Jr", answers: generated_answers(table_of(sample), picks) }
  ben = Learner { id: 2, name: "Ben" }
  expect learners_in(write(ada)) == [ada]
  expect learners_in("Hello!\n\n{write(ben)}\n{write(ada)}".replace("\n", "\r\n> ")) == [ben, ada]
}

// Some of the words that a copy uses for itself, and some whose case or spacing is awkward.
const awkward_words: List<Text> = [
  "not",
  "sure",
  "Answers",
  "from",
  "xy",
  "İ",
  "ΟΣ",
  "7",
  "_",
  "\u{a0}",
]

test "copies read back whatever the operators are called" (names: [[u8; 2]; 3], chosen: Side?) {
  called =
    names.map(picks => picks.map(at => awkward_words[Int(at) % awkward_words.size]).join(" "))
  table = table_text.read(
    "prefix: {called[0]}\nleft: {called[1]}\npostfix: {called[2]}"
  ).table catch _ {
    return
  }

  learner = Learner {
    id: 1,
    name: "Ada",
    answers: questions_in(table).map(it => Answer.to(it, chosen)),
  }

  expect learners_in(write(learner)) == [learner]
}

test "a copy reads back whatever its learner is called" (typed: Text) {
  // A field for a name has one line, and the roster trims it.
  name = unicode.trim(typed.replace("\n", "").replace("\r", ""))
  if name.is_blank() { return }
  expect learners_in(write(Learner { id: 1, name })) == [Learner { id: 1, name }]
}

test "a file may begin with a byte order mark" {
  ada = Learner { id: 1, name: "Ada" }
  expect learners_in("\u{feff}{write(ada)}") == [ada]
}

test "a damaged copy is refused by its line" {
  header = "Answers from: Ada\nLearner number: 7\n"
  expect read("Hello!") fails Problem.no_copy
  expect read("x plus y times z: x plus y") fails Problem.no_name(1)
  expect read("\nAnswers from: Ada") fails Problem.no_number(2)
  expect read("Answers from: Ada\nnot y plus z: not y") fails Problem.no_number(1)
  for line in [
    "x plus y times z: x plus",
    "x plus y times z",
    "plus: not sure",
    "• not y plus z: not sure",
    "so x plus y times z: not sure",
  ] {
    expect read("{header}{line}") fails Problem.not_an_answer(3)
  }
}

test "a copy whose first line is damaged isn't skipped as a greeting" {
  ada = "Here are mine. Answers from: Ada\nLearner number: 7\nnot y plus z: not y\n"
  expect read("{ada}Answers from: Ben\nLearner number: 8") fails Problem.no_name(2)
}

test "whichever lines are damaged, no other answer goes missing" (damage: [(u8, Bool); 2]) {
  answers = answers_of(table_of(sample), ["(not y) is null", "not y größer z"])
  learners = List.filled_by(3, id => Learner { id, name: "Ada", answers })
  var lines = learners.map(write).join("").lines().map(line => "{line}")
  for (pick, is_lost) in damage {
    at = Int(pick) % lines.size
    lines[at] = if is_lost { "" } else { "Hello! {lines[at]}" }
  }

  found = learners_in(lines.join("\n")) catch _ { return }
  intact = lines.count(line => answers.any(answer => line == line_for(answer)))
  expect found.sum(learner => learner.answers.size) == intact
}

test "a copy may have the invisible spaces of a mail, or of files that were joined" {
  (ada, ben) = (Learner { id: 1, name: "Ada" }, Learner { id: 2, name: "Ben" })
  gap = each("\u{a0}\n", ">\u{a0}>\u{a0}", "\u{feff}")
  expect learners_in("{write(ada)}{gap}{write(ben)}") == [ada, ben]
}

const from_ada = "Answers from: Ada\nLearner number: 7\nx plus y times z: x plus y\n"
const from_ben = "Answers from: Ben\nLearner number: 8\nnot y equals z: not sure\n"

// Lines of a mail's own, many of which have something in common with a copy's.
const mail_lines: List<Text> = [
  "",
  "Thanks,",
  "--",
  ">",
  ":-)",
  "Viele Grüße",
  "よろしくお願いします。",
  "مع أطيب التحيات",
  "gracias y saludos",
  "gracias y saludos:",
  "Ada y Ben: Ada y Ben Ltd",
  "ventas y marketing: ventas@example.com",
  "Ana y Luis Z",
  "x Ada y Ben",
  "x",
  "Pozdrowienia z Krakowa",
  "il y a une question : pourquoi ?",
  "Friday: not sure",
  "Learner number: 7",
  "Subject: Answers from: Ada",
  "Subject: x plus y times z",
  "x plus y times z was the hard one",
  "P.S. x plus y times z: not sure",
  "p.s. not y equals z: why?",
]

test "any line of a mail's own may come straight after the answers" {
  (line, quote) = (mail_lines[each(0..mail_lines.size)], each("", "> "))
  expect learners_in("{from_ada}{quote}{line}") == learners_in(from_ada)
}

fn mail_text(picks: [u8]) -> Text {
  picks.map(at => "{mail_lines[Int(at) % mail_lines.size]}\n").join("")
}

data Mail { first: (u8, Side?), more: List<(u8, Side?)>, after: List<u8>, is_quoted: Bool }

test "the text after each learner's answers makes no difference" (first: Mail, more: List<Mail>) {
  table = table_of(sample)
  var learners = List<Learner>(), text = "Hello,\n"
  for id, mail in [first] + more {
    answers = generated_answers(table, [mail.first] + mail.more)
    learner = Learner { id, name: "Ada", answers }
    whole = write(learner) + mail_text(mail.after)
    text.add(if mail.is_quoted { "> {whole.replace("\n", "\r\n> ")}\n" } else { whole })
    learners.push(learner)
  }

  expect learners_in(text) == learners
}

test "a signature may have any characters" (signature: Text) {
  // These two are a copy's lines, and not the mail's own.
  if signature.contains("Answers from:") { return }
  if signature.lines().any(line => strict_answer_in(line.replace(">", "")) is not none) { return }
  sign_off = "Thanks,\n{signature}"
  expect learners_in("{from_ada}{sign_off}\n{from_ben}{sign_off}")
    == learners_in(from_ada + from_ben)
}

test "a postscript may set out a question on a line of its own" {
  expect learners_in("{from_ada}P.S. This was hard:\nx plus y times z\nnot y equals z: why?")
    == learners_in(from_ada)
}

test "a damaged last answer isn't taken for a sign-off" {
  line = each(
    "x plus y times z: x plus",
    "x plus y times z",
    "x plus y tim",
    "not y equals z: not",
    "not y equals z: the first",
    "not y equals z: not sure Thanks, Ada",
    "x divided by y\u{a0}divided by z: y divided\nby z",
    "• not y plus z: not sure",
    "- x plus y times z: x plus y",
    "not y is null: y is",
    "not y is null: not y (I think)",
  )

  expect read(
    "{from_ada}{line}{each("", "\nThanks,\nAda", "\n{from_ben}")}"
  ) fails Problem.not_an_answer(4)
}

test "an answer that comes after other text is neither dropped nor added" {
  between = each("Hmm, the next was hard.", "Thanks,\n\nAda", "so not y plus z: not y")
  expect read("{from_ada}{between}\n> not y equals z: not y") fails Problem.not_an_answer(4)
}

test "a second copy whose first line is damaged isn't taken for the first one's sign-off" {
  expect read("{from_ada}Thanks,\nAda\nHere are mine. {from_ben}") fails Problem.no_name(7)
  expect read(from_ada + from_ben.replace("Answers from: Ben\n", "")) fails Problem.not_an_answer(4)
}

test "a mail that has a name and a number, but no answers, is refused" {
  expect read("Answers from: Ada\nLearner number: 7\n\nThanks,") fails Problem.not_an_answer(4)
}

fn in_latin_1(text: Str) -> List<u8> { text.char_list().map(letter => u8(Int(letter))) }

fn read_latin_1(text: Str) -> List<Learner> { learners_in(salvage(in_latin_1(text)) else "") }

test "only a mail's own text may be in another encoding than UTF-8" {
  expect read_latin_1("Grüß dich\n{from_ada}Viele Grüße\n{from_ben}Investigación y más: 12")
    == learners_in(from_ada + from_ben)
  expect read_latin_1(from_ada.replace("Ada", "Jürgen")) fails Problem.no_copy
  expect read_latin_1("{from_ada}x größer y plus z: not sure") fails Problem.not_an_answer(4)
  expect read_latin_1("{from_ada}über y is null: über y") fails Problem.not_an_answer(4)
}

// The reader from before text could follow the answers, which gives none for a text it refused.
// It has its own copy of each rule, so that it stays as it was.
fn read_strictly(text: Str) -> List<Learner>? {
  var learners = List<Learner>(), name: Text? = none
  for whole_line in text.lines() {
    line = unicode.trim(unicode.split_prefix_where(whole_line, it => it == '>' or it.is_space()).1)
    if line.is_empty() { continue }
    number = line.strip_prefix("Learner number:").map(rest => unicode.trim(rest).to_int()) else none
    if name.take() is some(named) {
      learners.push(Learner { id: try number, name: named })
    } else if line.strip_prefix("Answers from:") is some(rest) {
      name = if rest.is_blank() { "Learner" } else { unicode.trim(rest) }
    } else if edit learners.last() is some(learner) {
      learner.answers.push(try strict_answer_in(line))
    } else if number is not none or strict_answer_in(line) is not none {
      return none
    }
  }

  if name is none and not learners.is_empty() { learners } else { none }
}

fn strict_answer_in(line: Str) -> Answer? {
  (asked, some(reply)) = line.cut(':') else return none
  (expression, chosen) = (words.split(asked).join(" "), words.split(reply).join(" "))
  (before, some(after)) = expression.cut_text(" y ") else return none
  left = before.strip_prefix("x ").map(name => Operator { name, position: :infix })
    else Operator { name: before, position: :prefix }
  right = after.strip_suffix(" z").map(name => Operator { name, position: :infix })
    else Operator { name: after, position: :postfix }
  if not words.split("{left.name} {right.name}").all(it => can_be_in_a_name(it)) { return none }
  if chosen == "{before} y" { return Answer { left, right, chosen: :left } }
  if chosen == "y {after}" { return Answer { left, right, chosen: :right } }
  if chosen == "not sure" { Answer { left, right, chosen: none } } else { none }
}

// The page writes none of these, but they've always been taken.
const loose_lines: List<Text> = [
  "",
  "> >",
  "Answers from:\nLearner number:-3",
  "> Answers from:  Ben \n\n>Learner number: 8",
  "Answers from: Answers from: Ada\nLearner number: +7",
  "X Plus Y Times Z : Y times Z",
  ">>\tnot  y equals z:NOT SURE\r",
  "Ada y Ben: not sure",
  "not y is\u{a0}null: y is null",
]

test "what was taken before gives the same learners and answers" (before: [u8; 2], picks: [u8]) {
  lines = picks.map(at => loose_lines[Int(at) % loose_lines.size])
  text = "{mail_text(before)}Answers from: Ada\nLearner number: 7\n{lines.join("\n")}"
  expect read_strictly(text) == (some(learners_in(text)) catch _ { none })
}

// What a line may be made of, and which of the four signs of an answer each is.
table Piece | text: Str | sign: Str {
  x         | "x"       | "x"
  y         | "y"       | "y"
  z         | "z"       | "z"
  capital   | "Z"       | "z"
  word      | "times"   | ""
  longer    | "xy"      | ""
  comma     | "y,"      | ""
  encoded   | "=C3=A9x" | ""
}

table Gap | text: Str {
  space   | " "
  tab     | "\t"
  hard    | "\u{a0}"
  colon   | ":"
}

data Prose { is_quoted: Bool, pieces: List<(Piece, Gap)> } where pieces.size <= 5

test "a line is doubtful just if it has two of a colon, x, y and z" (
  greetings: [Prose],
  rest: [Prose],
) {
  var text = "", expected = List<Int>()
  for (lines, ending) in [(greetings, "{from_ada}Thanks,\n"), (rest, "{from_ben}")] {
    for line in lines {
      var signs = Set<Text>()
      if line.is_quoted { text.add(">") }
      for (piece, gap) in line.pieces {
        text.add("{piece.text}{gap.text}")
        if not piece.sign.is_empty() { signs.add(piece.sign) }
        if gap == :colon { signs.add(":") }
      }

      text.add("?\n")  // So it's never a whole answer.
      if signs.size >= 2 { expected.push(text.lines().size) }
    }

    text.add(ending)
  }

  expect read(text).doubtful_lines == expected
}
