import ./presets { Preset }

fn problem_in(text: Str) -> Text {
  _ = read(text) catch problem { return problem.message() }
  "none"
}

test "a table is read a level at a time, whatever its spacing and capitals" {
  table = read(
    "Language: Tiny 2\r\n\r\n PREFIX : Negative-\r\nleft: times *,  Divided  By /,\nright: to"
  ).table
  expect table.language == "Tiny 2"
  expect table.levels() == [
    [Entry { name: "negative", symbol: "-", kind: :prefix, level: 1 }],
    [
      Entry { name: "times", symbol: "*", kind: :left, level: 2 },
      Entry { name: "divided by", symbol: "/", kind: :left, level: 2 },
    ],
    [Entry { name: "to", kind: :right, level: 3 }],
  ]
}

test "every operator that's written gets its line's kind and level" (levels: List<(Kind, u8)>) {
  var lines: List<Text> = ["left: first"]
  var expected = [Entry { name: "first", kind: :left, level: 1 }].list()
  for (kind, pick) in levels.first_items(15) {
    level = expected[expected.size - 1].level + 1
    names = List.filled_by(Int(pick) % 3 + 1, n => "op{level} n{n}")
    lines += ["{kind.name}: {names.join(", ")}", ["", "language: Any"][Int(pick) % 2]]
    expected += names.map(name => Entry { name, kind, level })
  }

  expect read(lines.join("\n")).table.entries == expected
}

test "a line that can't be read is refused by its number" {
  expect problem_in("left: plus\n\nminus").starts_with("Line 3: begin the line with left")
  expect read("left:  ,") fails Problem { line: 1, flaw: :no_operators }
  expect read("left: +") fails Problem { flaw: :unnamed("+"), .. }
  expect read("left: plus + minus -") fails Problem { flaw: :symbol_inside_name(_), .. }
  expect read("left: plus (+)") fails Problem { flaw: :brackets("plus"), .. }
  expect read("left: x or") fails Problem { flaw: :names_a_value("x or"), .. }
  expect read("left: by Y") fails Problem { flaw: :names_a_value("by y"), .. }
  expect read("left: z") fails Problem { flaw: :names_a_value("z"), .. }
  expect problem_in("left: z")
    == "Line 1: rename “z”, since x, y and z are the values in every question."
}

test "a table that would leave an expression with no grouping, or with two, is refused" {
  expect read("nonassoc: equals") fails Problem { line: 1, flaw: :no_direction }
  expect read("left: plus\nright: Plus") fails Problem { line: 2, flaw: :name_taken("plus") }
  expect read("prefix: minus\nleft: minus") fails Problem { flaw: :name_taken("minus"), .. }
  expect read("postfix: percent %\nleft: modulo %") fails Problem {
    line: 2,
    flaw: :symbol_taken("%", "percent"),
  }

  expect problem_in("language: Snake\nprefix: not\nleft: is, is not")
    == "Line 3: “is not” could be heard as “is” followed by “not”. Rename one of them."
  expect read("postfix: is null\nleft: or, is null or") fails Problem {
    flaw: :heard_two_ways("is null or", "is null", "or"),
    ..,
  }
}

test "names and symbols may overlap where they can't be confused" {
  expect problem_in("left: less than, less than or equal to\nleft: or") == "none"
  expect problem_in("prefix: not\nleft: in, not in") == "none"
  expect problem_in("prefix: negative -\nleft: minus -") == "none"
  expect problem_in("prefix: not\nleft: is, is nothing") == "none"
}

test "two operators may share a symbol only if just one of them is a prefix" {
  (a, b) = (each(Kind.all), each(Kind.all))
  is_accepted = problem_in("{a.name}: one %\n{b.name}: other %\nleft: plus") == "none"
  expect is_accepted
    == ((a, b) is (:prefix, :left | :right | :postfix) | (:left | :right | :postfix, :prefix))
}

test "a table needs two operators that can want the same value" {
  for text in ["", "language: Empty", "prefix: not, negative", "postfix: squared"] {
    expect read(text) fails Problem { line: none, flaw: :nothing_to_ask }
  }

  expect problem_in("left: minus") == "none"
  expect problem_in("prefix: not\npostfix: squared") == "none"
}

test "a table can have 60 operators, and no more" {
  full = List.filled_by(60, n => "left: op{n}").join("\n")
  expect read(full).table.entries.size == 60
  expect read("{full}\nleft: more") fails Problem { line: 61, flaw: :too_many }
}

test "any text is read or refused, without a panic" (text: Text) {
  _ = problem_in(text)
  _ = problem_in("left: {text}")
  _ = problem_in("left: plus\nask: {text}")
  _ = problem_in("left: plus\nround: {text}")
}

test "a line's label may have the invisible spaces that its names may" {
  table = read("\u{a0}Language\u{a0}: Tiny\u{a0}\n\u{a0}left\u{202f}:\u{a0}plus")
  expect table == read("language: Tiny\nleft: plus")
}

test "an accent is the same whether it's typed as one character or two" {
  expect read("left: élevé\nright: e\u{301}leve\u{301}") fails Problem {
    line: 2,
    flaw: :name_taken("élevé"),
  }

  expect read("left: differs =\u{338}") == read("left: differs ≠")
}

test "an underscore in a name counts as a space" {
  expect read("left: bit_and\nleft: bit and") fails Problem {
    line: 2,
    flaw: :name_taken("bit and"),
  }

  expect problem_in("prefix: not\nleft: is, is_not")
    == "Line 2: “is_not” could be heard as “is” followed by “not”. Rename one of them."
  expect read("left: and, __and__") fails Problem { flaw: :name_taken("__and__"), .. }
  expect read("left: x_or") fails Problem { flaw: :names_a_value("x_or"), .. }
  expect read("left: plus, _") fails Problem { flaw: :unnamed("_"), .. }
}

type Word = this | that | x
type Gap = space | underscore | two_underscores
type Name = List<(Word, Gap)> where 1 <= it.size <= 2
type Lines = List<(Kind, Name)> where it.size <= 4

fn refused_line(text: Str) -> Int? {
  _ = read(text) catch problem { return problem.line else 0 }
  none
}

test "a table is judged as it would be with spaces for its underscores" (lines: Lines) {
  names = lines.map(((_, name)) => {
    name.map(((word, gap)) => "{word.name}{[" ", "_", "__"][Int(gap)]}").join("")
  })

  text = List.filled_by(lines.size, at => "{lines[at].0.name}: {names[at]}").join("\n")
  expect refused_line(text) == refused_line(text.replace("_", " "))
  table = read(text).table catch _ { return }
  expect table.entries.map(entry => entry.name) == names.map(name => "{name.trim()}")
}

fn round_size(text: Str) -> Int { read(text).round_questions().size }

test "the round's lines go anywhere, and each question is in the round once" {
  text = "ask: bit_and, equals, and\n{Preset.c.text}"
  expect round_size(text) == 6 and reopen(text) == read(text)
  more = "{text}\nask: equals, bit and\nask: plus"
  expect round_size(more) == 7 and round_size("{more}\nround: levels") == 18
  expect round_size("{Preset.c.text}\nround: levels") == 15
  expect round_size("{Preset.sprout.text}\nask: negative, not, plus") == 2
  expect round_size("right: power\nround: levels\nround: levels") == 1

  plan = read("left: times\nprefix: negative\nprefix: not\nleft: and\nround: levels")
  expect plan.round_questions().size == 4 and questions_in(plan.table).size == 8
}

test "the round's lines are read whatever their spacing, capitals and accents" {
  levels = "left: bit_and\nleft: élevé\nleft: or"
  expect read("{levels}\n ASK :\u{a0}Bit  And,, e\u{301}leve\u{301},\r\n\u{a0}Round:LEVELS ")
    == read("{levels}\nask: bit_and, élevé\nround: levels")
  expect round_size("{levels}\nask: Bit  And, e\u{301}leve\u{301}") == 2
}

test "a line of the round is refused by its number, and with the reason" {
  never_meet = "this takes no pair, since two prefix operators never meet, nor do two postfix ones."
  not_levels = "only “levels” can follow “round:”. To pick operators, use “ask:”."
  for (line, reason) in [
    ("ask: plus, modulo", "no operator in the table is named “modulo”."),
    ("ask: plus +, times", "no operator in the table is named “plus +”."),
    ("ask: plus, plus", "“plus” is named twice. For a run of it, give it a line of its own."),
    ("ask: plus, plus_", "“plus_” is named twice. For a run of it, give it a line of its own."),
    ("ask: negative, not", never_meet),
    ("ask: not", never_meet),
    ("ask:", "name at least one operator after the colon."),
    ("round: short", not_levels),
    ("round: levels, plus", not_levels),
    ("round:", not_levels),
  ] {
    expect problem_in("{Preset.sprout.text}\n{line}") == "Line 9: {reason}"
    expect problem_in("round: levels\n\n{line}\n{Preset.sprout.text}") == "Line 3: {reason}"
  }

  expect problem_in("left: plus, minus\nround: levels")
    == "Line 2: this takes no pair, since it needs two levels that can meet, or a right level."
}

test "a level's mistake keeps its line's number when the round's lines come before it" {
  expect read("ask: is\nprefix: not\nround: levels\nleft: is, is not") fails Problem { line: 4, .. }
}

type RoundLines = List<(u8, u8)> where it.size <= 5

test "the round's lines leave the table as it is, wherever they go" (added: RoundLines) {
  preset = each(Preset.all)
  table = read(preset.text).table
  var lines = preset.text.lines().map(line => "{line}")
  for (place, pick) in added {
    name = table.entries[Int(pick) % table.entries.size].name
    line = if name is "times" { "round: levels" } else { "ask: times, {name}" }
    lines.insert(Int(place) % (lines.size + 1), line)
  }

  plan = read(lines.join("\n"))
  expect plan.table == table and plan.has_round() == not added.is_empty()
  expect reopen(lines.join("\n")) == plan
}

test "a round of levels is suggested for over 40 questions, if there's no round and it's accepted" {
  forty = "prefix: a, b, c, d, e\npostfix: f, g, h, i, j, k, l, m"
  forty_two = "prefix: a, b, c, d, e, f\npostfix: g, h, i, j, k, l, m"
  expect suggested_round_size(forty) is none and suggested_round_size(forty_two) == 1
  expect suggested_round_size("{forty_two}\nask: a, g") is none
  expect suggested_round_size("left: a, b, c, d, e, f, g") is none
  expect suggested_round_size("right: a, b, c, d, e, f, g") == 1
}
