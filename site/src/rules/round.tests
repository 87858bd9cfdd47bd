import ./helpers { table_of }
import ./operators { Kind }
import ./presets { Preset }

fn asked(text: Str, requests: [Request]) -> List<Text> {
  Plan(table_of(text), requests).round_questions().map(question => question.spoken())
}

test "a round of levels joins each level to its neighbors, and has a run of a right level" {
  expect asked(Preset.sprout.text, [:levels]) == [
    "x power y power z", "negative y power z", "negative y times z", "x times y plus z",
    "x plus y times z", "x plus y equals z", "x equals y plus z", "not y equals z", "not y and z",
  ]
}

test "a round of levels passes over a level that it can't meet" {
  expect asked("left: times\nprefix: negative\nprefix: not\nleft: and", [:levels])
    == ["negative y times z", "not y times z", "negative y and z", "not y and z"]
}

test "an ask takes every two of its operators that can meet, or a run of just one" {
  sprout = Preset.sprout.text
  expect asked(sprout, [:ask(["not", "negative", "plus"])]) == ["negative y plus z", "not y plus z"]
  expect asked(sprout, [:ask(["plus"])]) == ["x plus y plus z"]
  expect asked(sprout, [:ask(["not"]), :ask([])]) == [] and asked(sprout, []) == []
}

// The model has each level's kind, and knows an operator by its level and its place there.
type Spot = (Int, Int)

fn meet(a: Kind, b: Kind) -> Bool {
  not (a == :prefix and b == :prefix) and not (a == :postfix and b == :postfix)
}

fn model_levels(kinds: [Kind]) -> List<(Spot, Spot)> {
  var pairs = List<(Spot, Spot)>()
  for at, kind in kinds {
    if kinds[..at].find_last_where(other => meet(kind, other)) is some(earlier) {
      pairs.push(((earlier, 0), (at, 0)))
    }

    if kinds[at + 1..].find_where(other => meet(kind, other)) is some(offset) {
      pairs.push(((at, 0), (at + 1 + offset, 0)))
    }

    if kind == :right { pairs.push(((at, 0), (at, 0))) }
  }

  pairs
}

fn model_ask(kinds: [Kind], spots: [Spot]) -> List<(Spot, Spot)> {
  var pairs = List<(Spot, Spot)>()
  for a in spots {
    for b in spots {
      if (a < b or spots.size == 1) and meet(kinds[a.0], kinds[b.0]) { pairs.push((a, b)) }
    }
  }

  pairs
}

fn name_at(spot: Spot) -> Text { "op{spot.0} n{spot.1}" }

type Kinds = List<Kind> where 1 <= it.size <= 7
type Asks = List<List<(u8, Bool)>> where it.size <= 3

test "the round is what a plain model takes" (kinds: Kinds, has_levels: Bool, asks: Asks) {
  var table = Table("Any")
  for level, kind in kinds {
    for place in 0..2 {
      expect table.add(Entry { name: name_at((level, place)), kind, level })
    }
  }

  var requests: List<Request> = if has_levels { [:levels] } else { [] }
  var expected = Set.of(if has_levels { model_levels(kinds) } else { [] })
  for picks in asks {
    spots = Set.of(picks.map(((level, is_second)) => (Int(level) % kinds.size, Int(is_second))))
    requests.push(:ask(spots.keys().map(name_at)))
    for pair in model_ask(kinds, spots.keys()) { _ = expected.add(pair) }
  }

  expect Plan(table, requests).round.map(pair => (pair.first.name, pair.second.name))
    == expected.keys().sorted().map(((a, b)) => (name_at(a), name_at(b)))
}
