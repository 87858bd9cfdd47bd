import ./helpers { answers_of, table_of }

const sample = "prefix: negative\nleft: times\nleft: plus\nleft: or"

fn findings_from(copies: [List<Text>]) -> List<Finding> {
  table = table_of(sample)
  findings(table, copies.map(lines => Learner {
    id: 0,
    name: "",
    answers: answers_of(table, lines),
  }))
}

test "a learner counts once for a pair, by their first answers" {
  right = "x plus (y times z)"
  found = findings_from([
    ["(x plus y) times z", "x times (y plus z)"],
    [
      "(x plus y) times z",
      "x times y plus z",
      right,
      right,
      "(x times y) plus z",
      "(x times y) plus z",
    ],
    [right, "x times y plus z", "(x plus y) times z"],
    [right],
    ["(negative y) times z", "(negative y) plus z"],
  ])
  expect as_text("Tiny", found[..1]) == """
    The most surprising pairs in Tiny

    1. In the table, “times” goes before “plus”.
    Surprised 2 of 4 learners asked. Not sure: 1. Since settled in the drill: 1.
    In “x times y plus z”, 1 expected “y plus z” first.
    In “x plus y times z”, 2 expected “x plus y” first.

    """
  expect found[1..].all(finding => finding.surprised == 0)
}

test "pairs go by how many were surprised, then how few agreed, then how far apart they are" {
  found = findings_from([
    ["x or (y or z)", "negative (y times z)", "negative (y plus z)", "negative (y or z)"],
    ["x or (y or z)", "(negative y) or z"],
    ["(x or y) or z"],
  ])
  expect found[..4].map(finding => finding.rule()) == [
    "a run of “or” goes left to right",
    "“negative” goes before “plus”",
    "“negative” goes before “times”",
    "“negative” goes before “or”",
  ]
}

test "a miss one way round isn't hidden by a right answer or a 'not sure' the other way" {
  wrong = each("(x plus y) times z", "x times (y plus z)")
  other = if wrong.starts_with("(") {
    each("(x times y) plus z", "x times y plus z")
  } else {
    each("x plus (y times z)", "x plus y times z")
  }

  for found in [findings_from([[wrong, other]]), findings_from([[other, wrong]])] {
    expect found[0].tally() == "Surprised 1 of 1 learner asked." and found[0].agreed() == 0
  }
}
