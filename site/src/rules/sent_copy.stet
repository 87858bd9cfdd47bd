// A copy of a learner's answers as plain text, which they can send to the designers by any means.
//
//     Answers from: Ada
//     Learner number: 4821
//     x plus y times z: y times z
//     not y equals z: not sure
//
// No operator's name has x, y or z in it, so a copy can be read without its table.
import unicode
import ./answer { Answer }
import ./operators { Operator }
import ./question { left_value, middle_value, right_value, value_names }
import ./roster { Learner }
import ./table_text { can_be_in_a_name }
import ./words

const name_label = "Answers from:"
const number_label = "Learner number:"

// What `utf8_lossy` puts in place of a character that it can't read.
const unreadable = "\u{fffd}"

pub fn write(learner: Learner) -> Text {
  header: List<Text> = ["{name_label} {learner.name}", "{number_label} {learner.id}"]
  (header + learner.answers.map(line_for)).join("\n") + "\n"
}

fn line_for(answer: Answer) -> Text {
  (left, right) = (answer.left, answer.right)
  before = if left.takes_left_value() { "{left_value} {left.name}" } else { left.name }
  after = if right.takes_right_value() { "{right.name} {right_value}" } else { right.name }
  chosen = match answer.chosen {
    some(:left) => "{before} {middle_value}"
    some(:right) => "{middle_value} {after}"
    none => "not sure"
  }

  "{before} {middle_value} {after}: {chosen}"
}

pub type Problem = no_copy | no_name(line: Int) | no_number(line: Int) | not_an_answer(line: Int)

// One copy of a learner's answers. Its "Answers from:" line has `quote_depth` marks of ">".
pub data SentCopy { learner: Learner, first_line: Int, quote_depth: Int }

// `doubtful_lines` has the number of each line that was passed over, but looks like an answer.
pub data Contents { copies: List<SentCopy>, doubtful_lines: List<Int> }

// Reads one copy, or several, and passes over the mail's own text before and after each.
pub fn read(text: Str) -> Contents {
  // Each learner gets just the answers between their name and the next, whatever else is there. So
  // none is passed over, or given to someone else.
  claim if succeeds {
    result.copies.flat_map(lines_of) == text.lines().flat_map(name_or_answer)
  }

  // Any other line that looks like an answer is listed, in order, and no more are.
  claim if succeeds {
    result.doubtful_lines == doubtful_among(text.lines(), text.lines().size)
  }

  written = text.lines()
  lines = classify_or_refuse(written)
  Contents { copies: copies_in(lines), doubtful_lines: doubtful_in(written, lines) }
}

type Line = blank | name(Text, quote_depth: Int) | number(Int) | answer(Answer) | other

// How far reading has got. Text after a learner's answers is taken for a sign-off. If one more
// answer then turns up, it was part of a damaged copy after all, and `damage` is what's wrong.
type Place =
  | greeting
  | after_name(line: Int)
  | after_number
  | after_answer
  | sign_off(damage: Problem)

// Fails at the first sign of a damaged copy.
fn classify_or_refuse(written: [Str]) -> List<Line> {
  claim if succeeds { result == written.map(classify) }
  claim if succeeds {
    result.flat_map(if_name_or_answer) == written.flat_map(name_or_answer)
  }

  var lines = List<Line>(), place = Place.greeting
  for index, text in written {
    invariant lines.flat_map(if_name_or_answer) == written[..index].flat_map(name_or_answer)

    line = classify(text)
    place = place.after(line, text, line_number: index + 1)
    lines.push(line)
  }

  if place is :greeting { fail Problem.no_copy }
  if place is :after_name(name_line) { fail Problem.no_number(name_line) }
  lines
}

fn Place.after(self, line: Line, text: Str, line_number: Int) -> Place {
  match (self, line) {
    (_, :blank) => self
    (:after_name(_), :number(_)) => :after_number
    (:after_name(name_line), _) => fail Problem.no_number(name_line)
    (_, :name(_, _)) => :after_name(line_number)
    (:greeting, :other) => self
    (:greeting, _) => fail Problem.no_name(line_number)
    (:sign_off(damage), :answer(_)) => fail damage
    (:sign_off(_), :number(_)) => :sign_off(:no_name(line_number))
    (:sign_off(_), :other) => self
    (_, :answer(_)) => :after_answer
    (:after_answer, _) if not calls_for_refusal(text) => :sign_off(:not_an_answer(line_number))
    else => fail Problem.not_an_answer(line_number)
  }
}

// The lines are those of a text that wasn't refused.
fn copies_in(lines: [Line]) -> List<SentCopy> {
  claim result.flat_map(lines_of) == lines.flat_map(if_name_or_answer)

  var copies = List<SentCopy>()
  for index, line in lines {
    invariant copies.flat_map(lines_of) == lines[..index].flat_map(if_name_or_answer)

    spec before = copies
    if line is :name(name, quote_depth) {
      some(:number(id)) = lines[index + 1..].first_where(it => it is not :blank)
        else panic("a name with no number after it is refused")
      copies.push(SentCopy { learner: Learner { id, name }, first_line: index + 1, quote_depth })
    } else if line is :answer(answer) {
      edit latest = copies.last() else panic("an answer before the first name is refused")
      latest.learner.answers.push(answer)
      proof one_more_answer(before, copies, answer)
    }
  }

  copies
}

fn doubtful_in(written: [Str], lines: [Line]) -> List<Int> {
  proved require lines == written.map(classify)
  claim result == doubtful_among(written, written.size)

  var doubtful = List<Int>()
  for index, line in lines {
    invariant doubtful == doubtful_among(written, index)

    if line is not :name(_, _) | :answer(_) and calls_for_a_warning(written[index]) {
      doubtful.push(index + 1)
    }
  }

  doubtful
}

spec fn lines_of(found: SentCopy) -> [Line] {
  [Line.name(found.learner.name, found.quote_depth)]
    + found.learner.answers.map(it => Line.answer(it))
}

spec fn name_or_answer(written: Str) -> [Line] { if_name_or_answer(classify(written)) }

spec fn if_name_or_answer(line: Line) -> [Line] {
  if line is :name(_, _) | :answer(_) { [line] } else { [] }
}

spec fn doubtful_among(lines: [Str], count: Int) -> [Int] {
  range_list(0, count)
    .filter(at => name_or_answer(lines[at]).is_empty() and calls_for_a_warning(lines[at]))
    .map(at => at + 1)
}

proof fn one_more_answer(before: [SentCopy], after: [SentCopy], answer: Answer) {
  require before.size > 0 and after.size == before.size
  require after[..after.size - 1] == before[..before.size - 1]
  require after[after.size - 1].quote_depth == before[before.size - 1].quote_depth
  require after[after.size - 1].learner.name == before[before.size - 1].learner.name
  require after[after.size - 1].learner.answers
    == before[before.size - 1].learner.answers + [answer]
  claim after.flat_map(lines_of) == before.flat_map(lines_of) + [Line.answer(answer)]
}

pub fn Contents.copies_from(self, id: Int) -> Int { @copies.count(it => it.learner.id == id) }

// A reply quotes what came before it, so of two copies that disagree, the less quoted is the newer.
pub fn Contents.has_corrected(self, found: SentCopy) -> Bool {
  claim result == any other in @copies { corrects(other, found) }

  answers = found.learner.answers
  @copies.any(other => {
    other.learner.id == found.learner.id
      and other.quote_depth < found.quote_depth
      and not other.learner.answers.starts_with(answers)
      and not answers.starts_with(other.learner.answers)
  })
}

// They disagree if they have different answers at some place.
pub spec fn corrects(newer: SentCopy, older: SentCopy) -> Bool {
  newer.learner.id == older.learner.id
    and newer.quote_depth < older.quote_depth
    and any at, answer in newer.learner.answers {
      at < older.learner.answers.size and older.learner.answers[at] != answer
    }
}

// The text of a file that isn't UTF-8, as a mail may not be for one "ü" in its signature. It's none
// if a learner's name would be garbled. An answer that's garbled is damaged, and is left to `read`.
pub fn salvage(bytes: [u8]) -> Text? {
  if not bytes.contains(name_label) { return none }
  text = bytes.utf8_lossy()
  is_garbled =
    text.lines().any(line => classify(line) is :name(name, _) and name.contains(unreadable))
  if is_garbled { none } else { text }
}

fn classify(written: Str) -> Line {
  line = unquoted(written)
  if line.is_empty() { return :blank }
  if line.strip_prefix(name_label) is some(rest) {
    name = if rest.is_blank() { "Learner" } else { unicode.trim(rest) }
    return :name(name, split_quoting(written).0.bytes.count(it => it == '>'))
  }

  if number_in(line) is some(id) { return :number(id) }
  if answer_in(line) is some(answer) { :answer(answer) } else { :other }
}

// A mail may have quoted any line.
fn split_quoting(line: Str) -> (Str, Str) {
  unicode.split_prefix_where(line, it => it == '>' or it.is_space())
}

fn unquoted(line: Str) -> Str { unicode.trim(split_quoting(line).1) }

fn number_in(line: Str) -> Int? { unicode.trim(try line.strip_prefix(number_label)).to_int() }

// The operators of a question such as "x plus y times z", and its two parts as a copy has them.
data Asked { left: Operator, right: Operator, left_part: Text, right_part: Text }

fn question_in(text: Str) -> Asked? {
  expression = words.tidy(text)
  (before, some(after)) = expression.cut_text(" {middle_value} ") else return none
  left = match before.strip_prefix("{left_value} ") {
    some(name) => Operator { name, position: :infix }
    none => Operator { name: before, position: :prefix }
  }

  right = match after.strip_suffix(" {right_value}") {
    some(name) => Operator { name, position: :infix }
    none => Operator { name: after, position: :postfix }
  }

  // "Not sure" doesn't repeat the names, so a stray bullet would pass for part of one.
  if not words.split("{left.name} {right.name}").all(it => can_be_in_a_name(it)) { return none }
  Asked { left, right, left_part: "{before} {middle_value}", right_part: "{middle_value} {after}" }
}

fn answer_in(line: Str) -> Answer? {
  (question, some(reply)) = line.cut(':') else return none
  Asked { left, right, left_part, right_part } = try question_in(question)
  chosen = words.tidy(reply)
  if chosen == left_part { return Answer { left, right, chosen: :left } }
  if chosen == right_part { return Answer { left, right, chosen: :right } }
  if chosen == "not sure" { Answer { left, right, chosen: none } } else { none }
}

// Whether the line after a learner's answers is a last one that's been cut short, wrapped or added
// to, and not the start of a sign-off. A y isn't enough, as "gracias y saludos" has one, and nor is
// an x too, as in "x Ada y Ben".
fn calls_for_refusal(line: Str) -> Bool {
  // What was lost may have been a letter of a name.
  legible = unquoted(line).replace(unreadable, "a")
  (_, unbulleted) = unicode.split_prefix_where(legible, unicode.is_punctuation_or_symbol)
  (question, reply) = unbulleted.cut(':')
  asked = question_in(question) else return false
  if unicode.lower(question) != question { return false }
  if asked.left.position == :infix or asked.right.position == :infix { return true }
  chosen = words.tidy(reply else "")
  not chosen.is_empty() and [asked.left_part, asked.right_part, "not sure"].any(choice => {
    choice.starts_with(chosen) or chosen.starts_with(choice)
  })
}

// Whether a line that's passed over looks like an answer. A sign-off can't always be told from a
// damaged answer, so this is only a rough rule.
fn calls_for_a_warning(line: Str) -> Bool {
  var spaced = ""
  for letter in unicode.lower(unquoted(line)).chars {
    spaced.push_char(if letter == ':' or letter.is_space() { ' ' } else { letter })
  }

  parts = spaced.words().list()
  values = value_names.count(value => parts.has(value))
  values + (if line.has(':') { 1 } else { 0 }) >= 2
}

pub fn Contents.warning(self) -> Text? {
  warning = "Line {try @doubtful_lines.first()} looks like an answer, but wasn’t added."
  count = @doubtful_lines.size
  if count == 1 { warning } else { "{warning} There are {count.with_commas()} such lines." }
}

pub fn Problem.message(self) -> Text {
  match self {
    :no_copy => "There are no answers in that. They begin with a line such as “{name_label} Ada”."
    :no_name(line) => "Line {line} has to come after a line that begins with “{name_label}”."
    :no_number(line) => "Line {line} has to be followed by the learner’s number."
    :not_an_answer(line) => "Line {line} isn’t an answer."
  }
}
