fn problem_in(text: Str) -> Text {
  _ = read(text) catch problem { return problem.message() }
  "none"
}

test "a table is read a level at a time, whatever its spacing and capitals" {
  table =
    read("Language: Tiny 2\r\n\r\n PREFIX : Negative-\r\nleft: times *,  Divided  By /,\nright: to")
  expect table.language == "Tiny 2"
  expect table.levels() == [
    [Entry { name: "negative", symbol: "-", kind: :prefix, level: 1 }],
    [
      Entry { name: "times", symbol: "*", kind: :left, level: 2 },
      Entry { name: "divided by", symbol: "/", kind: :left, level: 2 },
    ],
    [Entry { name: "to", kind: :right, level: 3 }],
  ]
}

test "every operator that's written gets its line's kind and level" (levels: List<(Kind, u8)>) {
  var lines: List<Text> = ["left: first"]
  var expected = [Entry { name: "first", kind: :left, level: 1 }].list()
  for (kind, pick) in levels.first_items(15) {
    level = expected[expected.size - 1].level + 1
    names = List.filled_by(Int(pick) % 3 + 1, n => "op{level} n{n}")
    lines += ["{kind.name}: {names.join(", ")}", ["", "language: Any"][Int(pick) % 2]]
    expected += names.map(name => Entry { name, kind, level })
  }

  expect read(lines.join("\n")).entries == expected
}

test "a line that can't be read is refused by its number" {
  expect problem_in("left: plus\n\nminus").starts_with("Line 3: begin the line with left")
  expect read("left:  ,") fails Problem { line: 1, flaw: :no_operators }
  expect read("left: +") fails Problem { flaw: :unnamed("+"), .. }
  expect read("left: plus + minus -") fails Problem { flaw: :symbol_inside_name(_), .. }
  expect read("left: plus (+)") fails Problem { flaw: :brackets("plus"), .. }
  expect read("left: x or") fails Problem { flaw: :names_a_value("x or"), .. }
  expect read("left: by Y") fails Problem { flaw: :names_a_value("by y"), .. }
  expect read("left: z") fails Problem { flaw: :names_a_value("z"), .. }
}

test "a table that would leave an expression with no grouping, or with two, is refused" {
  expect read("nonassoc: equals") fails Problem { line: 1, flaw: :no_direction }
  expect read("left: plus\nright: Plus") fails Problem { line: 2, flaw: :name_taken("plus") }
  expect read("prefix: minus\nleft: minus") fails Problem { flaw: :name_taken("minus"), .. }
  expect read("postfix: percent %\nleft: modulo %") fails Problem {
    line: 2,
    flaw: :symbol_taken("%", "percent"),
  }

  expect problem_in("language: Snake\nprefix: not\nleft: is, is not")
    == "Line 3: “is not” could be heard as “is” followed by “not”. Rename one of them."
  expect read("postfix: is null\nleft: or, is null or") fails Problem {
    flaw: :heard_two_ways("is null or", "is null", "or"),
    ..,
  }
}

test "names and symbols may overlap where they can't be confused" {
  expect problem_in("left: less than, less than or equal to\nleft: or") == "none"
  expect problem_in("prefix: not\nleft: in, not in") == "none"
  expect problem_in("prefix: negative -\nleft: minus -") == "none"
  expect problem_in("prefix: not\nleft: is, is nothing") == "none"
}

test "two operators may share a symbol only if just one of them is a prefix" {
  (a, b) = (each(Kind.all), each(Kind.all))
  is_accepted = problem_in("{a.name}: one %\n{b.name}: other %\nleft: plus") == "none"
  expect is_accepted
    == ((a, b) is (:prefix, :left | :right | :postfix) | (:left | :right | :postfix, :prefix))
}

test "a table needs two operators that can want the same value" {
  for text in ["", "language: Empty", "prefix: not, negative", "postfix: squared"] {
    expect read(text) fails Problem { line: none, flaw: :nothing_to_ask }
  }

  expect problem_in("left: minus") == "none"
  expect problem_in("prefix: not\npostfix: squared") == "none"
}

test "a table can have 60 operators, and no more" {
  full = List.filled_by(60, n => "left: op{n}").join("\n")
  expect read(full).entries.size == 60
  expect read("{full}\nleft: more") fails Problem { line: 61, flaw: :too_many }
}

test "any text is read or refused, without a panic" (text: Text) {
  _ = problem_in(text)
  _ = problem_in("left: {text}")
}

test "a line's label may have the invisible spaces that its names may" {
  table = read("\u{a0}Language\u{a0}: Tiny\u{a0}\n\u{a0}left\u{202f}:\u{a0}plus")
  expect table == read("language: Tiny\nleft: plus")
}

test "an accent is the same whether it's typed as one character or two" {
  expect read("left: élevé\nright: e\u{301}leve\u{301}") fails Problem {
    line: 2,
    flaw: :name_taken("élevé"),
  }

  expect read("left: differs =\u{338}") == read("left: differs ≠")
}

test "an underscore in a name counts as a space" {
  expect read("left: bit_and\nleft: bit and") fails Problem {
    line: 2,
    flaw: :name_taken("bit and"),
  }

  expect problem_in("prefix: not\nleft: is, is_not")
    == "Line 2: “is_not” could be heard as “is” followed by “not”. Rename one of them."
  expect read("left: and, __and__") fails Problem { flaw: :name_taken("__and__"), .. }
  expect read("left: x_or") fails Problem { flaw: :names_a_value("x_or"), .. }
  expect read("left: plus, _") fails Problem { flaw: :unnamed("_"), .. }
}

type Word = this | that | x
type Gap = space | underscore | two_underscores
type Name = List<(Word, Gap)> where 1 <= it.size <= 2
type Lines = List<(Kind, Name)> where it.size <= 4

fn refused_line(text: Str) -> Int? {
  _ = read(text) catch problem { return problem.line else 0 }
  none
}

test "a table is judged as it would be with spaces for its underscores" (lines: Lines) {
  names = lines.map(((_, name)) => {
    name.map(((word, gap)) => "{word.name}{[" ", "_", "__"][Int(gap)]}").join("")
  })

  text = List.filled_by(lines.size, at => "{lines[at].0.name}: {names[at]}").join("\n")
  expect refused_line(text) == refused_line(text.replace("_", " "))
  table = read(text) catch _ { return }
  expect table.entries.map(entry => entry.name) == names.map(name => "{name.trim()}")
}
