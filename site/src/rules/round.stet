// The short round: the pairs that designers want everyone to answer first.
import ./operators { Entry, Table }
import ./question {
  Pair, Question, asks_about, can_be_paired, has_no_pair_twice, is_from, pairs_in,
}

// What one line of a table's text asks for. The names are spelled as the table has them.
pub type Request = levels | ask(names: List<Text>)

// `pair` is one of the table's, so its operators can meet, and are in the table's order.
pub fn Request.takes(self, table: Table, pair: Pair) -> Bool {
  match self {
    :levels => joins_levels(table, pair)
    :ask(names) => names.has(pair.first.name)
      and names.has(pair.second.name)
      and pair.is_repeat() == (names.size == 1)
  }
}

fn joins_levels(table: Table, pair: Pair) -> Bool {
  if leader_of(table, pair.first.level) != pair.first { return false }
  if leader_of(table, pair.second.level) != pair.second { return false }
  if pair.is_repeat() { return pair.first.kind == :right }
  is_nearest(table, pair.first, to: pair.second) or is_nearest(table, pair.second, to: pair.first)
}

fn leader_of(table: Table, level: Int) -> Entry? {
  table.entries.first_where(entry => entry.level == level)
}

// Whether `to` can meet no level that's between the two.
fn is_nearest(table: Table, entry: Entry, to: Entry) -> Bool {
  not table.entries.any(other => is_between(other, entry, to) and can_be_paired(other, to))
}

fn is_between(entry: Entry, a: Entry, b: Entry) -> Bool {
  a.level < entry.level < b.level or b.level < entry.level < a.level
}

// A table and its round, which has no pairs if none was set. The round isn't part of the table, so
// the rules that group an expression or judge an answer never see it.
pub type Plan { pub readonly table: Table, pub readonly round: List<Pair> }
  claim every pair in @round { pairs_in(@table).has(pair) }
  claim has_no_pair_twice(@round)

pub fn Plan.new(table: Table, requests: [Request]) -> Plan {
  claim result.table == table

  // The round has the pairs that any line takes, in the table's order.
  claim result.round
    == pairs_in(table).filter(pair => requests.any(request => request.takes(table, pair)))

  if requests.is_empty() { return Plan { table, round: [] } }
  round = pairs_in(table).filter(pair => requests.any(request => request.takes(table, pair)))
  Plan { table, round }
}

pub fn Plan.has_round(self) -> Bool { not @round.is_empty() }

pub fn Plan.round_questions(self) -> List<Question> {
  // It has every question about those pairs, each once.
  claim every question: Question {
    result.has(question) == any pair in @round { asks_about(question, pair) }
  }

  claim every question in result { is_from(question, @table) }
  claim result.all_distinct(question => question)

  proof question.share_no_question(@round)
  @round.flat_map(it => it.questions())
}

// With `round: levels` and two or more levels, every level is compared with another. A table that
// has no question at all is refused.
pub proof fn compares_every_level(table: Table, requests: [Request], entry: Entry) {
  require requests.has(:levels) and not pairs_in(table).is_empty()
  require table.entries.has(entry) and table.entries.any(other => other.level != entry.level)
  claim any pair in Plan(table, requests).round { leaves_level(pair, entry.level) }

  leader = leader_of(table, entry.level) else return
  prove any other in table.entries { other.level != leader.level and can_be_paired(other, leader) }
  other = table.entries.first_where(it => it.level != leader.level and can_be_paired(it, leader))
    else return
  joins_the_nearest(table, leader, other)
}

// If a level can meet any other, then one of those is the nearest.
proof fn joins_the_nearest(table: Table, leader: Entry, other: Entry) {
  require leader_of(table, leader.level) == leader and table.entries.has(other)
  require other.level != leader.level and can_be_paired(other, leader)
  claim any pair in pairs_in(table) {
    joins_levels(table, pair) and leaves_level(pair, leader.level)
  }

  decreases (other.level - leader.level).abs()

  nearer =
    table.entries.first_where(it => is_between(it, other, leader) and can_be_paired(it, leader))
  if nearer is some(next) {
    joins_the_nearest(table, leader, next)
  } else if leader_of(table, other.level) is some(partner) {
    // The table has a question about these two, so it has their pair.
    question = Pair { first: partner, second: leader }.questions()[0]
    prove is_from(question, table)
  }
}

spec fn leaves_level(pair: Pair, level: Int) -> Bool {
  (pair.first.level == level) != (pair.second.level == level)
}
