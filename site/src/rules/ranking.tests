import ./answer { Answer }
import ./belief { beliefs_in }
import ./chain { circles_in, links_in }
import ./helpers { answers_of, table_of }
import ./question { Side, questions_in }

const sample = "prefix: negative\nleft: times\nleft: plus, minus\nprefix: not\npostfix: maybe"

fn links_from(lines: [Text]) -> List<Link> {
  table = table_of(sample)
  links_in(beliefs_in(answers_of(table, lines), table))
}

fn tiers_of(links: [Link]) -> List<Text> {
  rank(table_of(sample).operators(), links).tiers.map(tier => {
    tier.operators.map(it => it.name).join(if tier.is_circular { " ~ " } else { " = " })
  })
}

test "with no answers, nothing has a place" {
  ranking = rank(table_of(sample).operators(), [])
  expect ranking.tiers == [] and ranking.unplaced.size == 6
}

test "someone who knows the table has the table's ranking" {
  table = table_of(sample)
  answers = questions_in(table).map(question => Answer.to(question, question.correct()))
  links = links_in(beliefs_in(answers, table))
  expect tiers_of(links) == ["negative", "times", "minus = plus", "not", "maybe"]
  expect circles_in(links).is_empty()
}

test "a circle shares one tier, and is told link by link" {
  links = links_from([
    "(negative y) times z", "x times (y plus z)", "(x plus y) times z", "negative (y plus z)",
    "negative (y minus z)", "x times (y minus z)", "(x minus y) times z", "(x times y) maybe",
  ])
  expect tiers_of(links) == ["minus", "plus", "negative", "times", "maybe"]

  circular = links_from([
    "(negative y) times z",
    "x plus (y times z)",
    "(x times y) plus z",
    "negative (y plus z)",
    "(x plus y) maybe",
  ])
  expect tiers_of(circular) == ["plus ~ negative ~ times", "maybe"]
  expect circles_in(circular).map(circle => circle.links.map(link => link.spoken())) == [
    [
      "“negative” goes before “times”",
      "“times” goes before “plus”",
      "“plus” goes before “negative”",
    ],
  ]
}

test "a circle can run through operators that are believed to be level, in either direction" {
  level: List<Text> =
    each(["(x plus y) minus z", "(x minus y) plus z"], ["x plus (y minus z)", "x minus (y plus z)"])
  links = links_from(level + ["(not y) plus z", "not (y minus z)"])
  expect circles_in(links).map(circle => circle.links.map(link => link.spoken()))
    == [["“not” goes before “plus”", "“plus” is level with “minus”", "“minus” goes before “not”"]]
}

test "a standing has only what was answered, and nothing that follows from it" {
  links = links_from(["(negative y) times z", "not (y times z)", "(not y) maybe"])
  expect tiers_of(links) == ["negative", "times", "not", "maybe"]
  expect standing_of(Operator { name: "times", position: :infix }, links)
    == Standing { before: ["not"], level_with: [], after: ["negative"] }
}

// A slow, plain way to tell whether links lead from one operator to another.
fn is_reached(links: [Link], from: Operator, to: Operator) -> Bool {
  var found = Set.of([from])
  for _ in links {
    for link in links {
      if found.has(link.from) { found.add(link.to) }
    }
  }

  found.has(to)
}

// How many links it takes to get from one operator to another that they lead to.
fn distance(links: [Link], from: Operator, to: Operator) -> Int {
  var found = [from].list(), count = 0
  while not found.has(to) {
    found = Set.of(links.filter(link => found.has(link.from)).map(link => link.to)).keys()
    count += 1
  }

  count
}

test "any answers give a ranking that keeps every belief, and shows every circle" (
  choices: [Side?; 26],
) {
  table = table_of(sample)
  var answers = List<Answer>()
  for at, question in questions_in(table) { answers.push(Answer.to(question, choices[at])) }
  links = links_in(beliefs_in(answers, table))
  ranking = rank(table.operators(), links)
  listed = ranking.tiers.flat_map(tier => tier.operators) + ranking.unplaced
  expect listed.size == 6 and table.operators().all(it => listed.has(it))

  circles = circles_in(links)
  for link in links {
    from = ranking.tiers.find_where(it => it.operators.has(link.from)) else panic("not placed")
    to = ranking.tiers.find_where(it => it.operators.has(link.to)) else panic("not placed")
    comes_back = is_reached(links, link.to, link.from)
    expect if comes_back { from == to } else { from < to }
    if not link.is_level { expect circles.any(it => it.links.has(link)) == comes_back }
  }

  expect circles.map(circle => circle.links.size).is_sorted()
  for circle in circles {
    expect circle.links.size == 1 + distance(links, circle.links[0].to, circle.links[0].from)
  }

  for tier in ranking.tiers {
    expect tier.operators.all(it => is_reached(links, tier.operators[0], it))
    expect tier.is_circular == circles.any(it => tier.operators.has(it.links[0].from))
  }
}
