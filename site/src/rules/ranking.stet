// A learner's own ranking of the operators, assembled from their beliefs.
import ./answer { Answer }
import ./belief { Belief, beliefs_in, believed_order, is_level }
import ./chain { Link, has_chain, links_are_what_is_believed, links_in, says, stays_inside }
import ./operators { Operator, Table }
import ./question { Pair, is_named, pairs_in }

part proofs/ranking

// Operators that share a place, because they're believed to be level or are caught in a circle.
pub data Tier { operators: List<Operator>, is_circular: Bool }

// The tiers run from the one that goes first. An operator that's in no link isn't given a place.
pub data Ranking { tiers: List<Tier>, unplaced: List<Operator> }

pub fn rank(operators: [Operator], links: [Link]) -> Ranking {
  // An operator has a place just if it's in a link, and is otherwise listed as having none.
  claim every operator in operators {
    if is_linked(operator, links) {
      has_place(operator, result.tiers)
    } else {
      result.unplaced.has(operator)
    }
  }

  claim every operator in result.unplaced { not is_linked(operator, links) }
  claim every tier in result.tiers { tier.operators.all(member => is_linked(member, links)) }

  // A tier has just the operators that chains join both ways, and no chain leads to an earlier
  // tier.
  claim every tier in result.tiers { is_whole(tier, operators, links) }
  claim never_lead_back(result.tiers, links)
  claim every tier in result.tiers {
    tier.is_circular == any link in links {
      not link.is_level and tier.operators.has(link.from) and tier.operators.has(link.to)
    }
  }

  reach = Reach(operators, links)
  prove chains_join(operators, links)
  var tiers = List<Tier>(), unplaced = List<Operator>()

  // Where the beliefs leave the order open, it goes by name, so that it borrows nothing from the
  // table.
  by_name = operators.sorted_by(operator => operator.name)
  by_depth = by_name.sorted_by(it => reach.depth(it))
  for at, operator in by_depth {
    invariant every done in by_depth[..at] {
      if is_linked(done, links) { has_place(done, tiers) } else { unplaced.has(done) }
    }

    invariant every other in unplaced { not is_linked(other, links) }
    invariant every tier in tiers { is_whole(tier, operators, links) }
    invariant every tier in tiers { tier.operators.all(member => is_linked(member, links)) }
    invariant never_lead_back(tiers, links)
    invariant every tier in tiers { tier.is_circular == has_inner_order(tier.operators, links) }
    invariant every waiting in by_depth[at..] { is_not_above(waiting, tiers, links) }

    if not links.any(link => link.from == operator or link.to == operator) {
      unplaced.push(operator)
    } else if not tiers.any(tier => tier.operators.has(operator)) {
      tier = tier_of(operator, by_name, reach, links)
      prove every member in tier.operators { is_linked(member, links) } by {
        if not is_linked(member, links) { stays_inside(links, [member], member, operator) }
      }

      // Any operator that's above this one isn't as deep, so it has its place already.
      prove every waiting in by_depth[at..] { reach.depth(operator) <= reach.depth(waiting) }
      prove every waiting in by_depth[at..] {
        if has_chain(links, waiting, operator) { has_chain(links, operator, waiting) }
      } by {
        is_deeper(reach, waiting, operator)
      }

      proof can_come_next(tier, operator, tiers, by_depth[at..], operators, links)
      tiers.push(tier)
    }
  }

  Ranking { tiers, unplaced }
}

fn tier_of(operator: Operator, by_name: [Operator], reach: Reach, links: [Link]) -> Tier {
  proved require by_name.has(operator) and reach.follows(by_name, links)
  claim every other: Operator {
    result.operators.has(other) == (by_name.has(other) and are_joined(operator, other, links))
  }

  claim result.is_circular == has_inner_order(result.operators, links)

  var members = by_name.filter(it => reach.leads(operator, it) and reach.leads(it, operator))
  members.sort_by(member => losses_less_wins(member, links))
  Tier { operators: members, is_circular: has_inner_order(members, links) }
}

spec fn is_linked(operator: Operator, links: [Link]) -> Bool {
  any link in links { link.from == operator or link.to == operator }
}

spec fn has_place(operator: Operator, tiers: [Tier]) -> Bool {
  any tier in tiers { tier.operators.has(operator) }
}

spec fn is_whole(tier: Tier, operators: [Operator], links: [Link]) -> Bool {
  not tier.operators.is_empty() and every member in tier.operators {
    operators.has(member) and every other in operators {
      tier.operators.has(other) == are_joined(member, other, links)
    }
  }
}

spec fn never_lead_back(tiers: [Tier], links: [Link]) -> Bool {
  every later in 0..tiers.size {
    every earlier in 0..later {
      every from in tiers[later].operators {
        every to in tiers[earlier].operators { not has_chain(links, from, to) }
      }
    }
  }
}

spec fn are_joined(a: Operator, b: Operator, links: [Link]) -> Bool {
  has_chain(links, a, b) and has_chain(links, b, a)
}

// A circle has no true order, but this puts the operators that mostly go first near its top.
fn losses_less_wins(operator: Operator, links: [Link]) -> Int {
  links.count(link => link.to == operator) - links.count(link => link.from == operator)
}

fn has_inner_order(members: [Operator], links: [Link]) -> Bool {
  links.any(link => not link.is_level and members.has(link.from) and members.has(link.to))
}

// Where chains of links lead from each operator. This is inference, so it's only used to arrange
// operators and to choose questions, and is never reported as a belief.
pub type Reach { ends: Map<Operator, Set<Operator>> }
  // An operator reaches itself, and all that's reached by those that it reaches.
  claim every start, ends in @ends { ends.has(start) }
  claim every _, ends in @ends {
    every middle, further in @ends {
      if ends.has(middle) {
        every end in further { ends.has(end) }
      }
    }
  }

spec fn Reach.follows(self, operators: [Operator], links: [Link]) -> Bool {
  every start in operators {
    @ends.has(start)
      and every end: Operator { @ends[start].has(end) == has_chain(links, start, end) }
  }
}

pub fn Reach.new(operators: [Operator], links: [Link]) -> Reach {
  claim result.follows(operators, links)

  var ends = Map<Operator, Set<Operator>>()
  for at, start in operators {
    invariant every done in operators[..at] { ends.has(done) }
    invariant every from, found in ends { are_ends_from(from, found, links) }

    ends[start] = ends_from(start, links)
  }

  prove every _, found in ends {
    every middle, further in ends {
      every end in further {
        if found.has(middle) { found.has(end) }
      }
    }
  } by {
    stays_inside(links, found.keys(), middle, end)
  }

  Reach { ends }
}

spec fn are_ends_from(start: Operator, ends: Set<Operator>, links: [Link]) -> Bool {
  ends.has(start)
    and (every end: Operator { ends.has(end) == has_chain(links, start, end) })
    and every link in links {
      if ends.has(link.from) { ends.has(link.to) }
    }
}

fn ends_from(start: Operator, links: [Link]) -> Set<Operator> {
  claim are_ends_from(start, result, links)

  Set.of(chain.chains_from(links, start).keys())
}

pub fn Reach.leads(self, from: Operator, to: Operator) -> Bool { @ends[from].has(to) }

// How many operators are above this one, less how many are below it.
fn Reach.depth(self, operator: Operator) -> Int {
  @ends.count((_, ends) => ends.has(operator)) - @ends[operator].size
}

// The names of the operators that one was directly put before, level with, and after.
pub data Standing { before: List<Text>, level_with: List<Text>, after: List<Text> }

pub fn standing_of(operator: Operator, links: [Link]) -> Standing {
  claim every name in result.before {
    any link in links {
      link.from == operator and link.to.name == name and not link.is_level
    }
  }

  claim every name in result.level_with {
    any link in links {
      link.from == operator and link.to.name == name and link.is_level
    }
  }

  claim every name in result.after {
    any link in links {
      link.to == operator and link.from.name == name and not link.is_level
    }
  }

  // No link to or from the operator goes unsaid.
  claim every link in links {
    if link.from == operator {
      if link.is_level {
        result.level_with.has(link.to.name)
      } else {
        result.before.has(link.to.name)
      }
    }
  }

  claim every link in links {
    if link.to == operator and not link.is_level { result.after.has(link.from.name) }
  }

  outgoing = links.filter(link => link.from == operator)
  incoming = links.filter(link => link.to == operator)
  Standing {
    before: outgoing.filter(link => not link.is_level).map(link => link.to.name).sorted(),
    level_with: outgoing.filter(link => link.is_level).map(link => link.to.name).sorted(),
    after: incoming.filter(link => not link.is_level).map(link => link.from.name).sorted(),
  }
}

// From the answers to the standings: each of two operators lists the other as the learner believes,
// and in no other way. So with no belief about the two, neither lists the other.
pub proof fn standings_say_just_what_is_believed(answers: [Answer], table: Table, pair: Pair) {
  require pairs_in(table).has(pair) and not pair.is_repeat()

  spec order = believed_order(answers, pair)
  spec links = links_in(beliefs_in(answers, table))
  spec first = standing_of(pair.first.operator(), links)
  spec second = standing_of(pair.second.operator(), links)
  spec are_level = order is some(it) and is_level(it)
  claim first.before.has(pair.second.name) == (order == some(:first_wins))
  claim second.after.has(pair.first.name) == (order == some(:first_wins))
  claim first.after.has(pair.second.name) == (order == some(:second_wins))
  claim second.before.has(pair.first.name) == (order == some(:second_wins))
  claim first.level_with.has(pair.second.name) == are_level
  claim second.level_with.has(pair.first.name) == are_level

  prove every link: Link {
    if is_named(pair, link.from.name, link.to.name) {
      links.has(link) == (order is some(it) and says(Belief { pair, order: it }, link))
    }
  } by {
    links_are_what_is_believed(answers, table, pair, link)
  }

  spec (a, b) = (pair.first.operator(), pair.second.operator())
  prove links.has(Link { from: a, to: b, is_level: false }) == (order == some(:first_wins))
  prove links.has(Link { from: b, to: a, is_level: false }) == (order == some(:second_wins))
  prove links.has(Link { from: a, to: b, is_level: true }) == are_level
  prove links.has(Link { from: b, to: a, is_level: true }) == are_level
}

// Names are joined only by commas, since "and" may be one of them.
pub fn Standing.spoken(self) -> Text {
  groups = [("Goes before", @before), ("Level with", @level_with), ("Goes after", @after)]
  groups
    .filter(it => not it.1.is_empty())
    .map(((label, names)) => "{label}: {names.join(", ")}.")
    .join(" ")
}
