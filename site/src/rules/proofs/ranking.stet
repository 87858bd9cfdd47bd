// Why placing operators by their depth keeps every belief.
part of ranking

// Whether every chain from `operator` to a member of these tiers has one that leads back.
spec fn is_not_above(operator: Operator, tiers: [Tier], links: [Link]) -> Bool {
  every tier in tiers {
    every member in tier.operators {
      if has_chain(links, operator, member) { has_chain(links, member, operator) }
    }
  }
}

// Whether two chains that meet make a longer one.
spec fn chains_join(operators: [Operator], links: [Link]) -> Bool {
  every a in operators {
    has_chain(links, a, a) and every b in operators {
      every c in operators {
        if has_chain(links, a, b) and has_chain(links, b, c) { has_chain(links, a, c) }
      }
    }
  }
}

// A tier can follow the others if none of the operators that are waiting is above it.
proof fn can_come_next(
  tier: Tier,
  first: Operator,
  tiers: [Tier],
  waiting: [Operator],
  operators: [Operator],
  links: [Link],
) {
  require chains_join(operators, links) and operators.has(first) and not has_place(first, tiers)
  require every other: Operator {
    tier.operators.has(other) == (operators.has(other) and are_joined(first, other, links))
  }

  require every earlier in tiers { is_whole(earlier, operators, links) }
  require never_lead_back(tiers, links) and is_not_above(first, tiers, links)
  require every other in waiting {
    operators.has(other)
      and is_not_above(other, tiers, links)
      and if has_chain(links, other, first) { has_chain(links, first, other) }
  }

  claim tier.operators.has(first) and is_whole(tier, operators, links)
  claim never_lead_back(tiers + [tier], links)
  claim every other in waiting { is_not_above(other, tiers + [tier], links) }
}

// An operator that's above another reaches more, and is reached by no more.
proof fn is_deeper(reach: Reach, from: Operator, to: Operator) {
  require reach.ends.has(from) and reach.ends.has(to)
  claim if reach.leads(from, to) and not reach.leads(to, from) {
    reach.depth(from) < reach.depth(to)
  }

  if reach.leads(from, to) and not reach.leads(to, from) {
    proof pigeonhole(reach.ends[to].keys(), it => it, reach.ends[from].keys())
    prove reach.ends[to].size < reach.ends[from].size
    prove every _, ends in reach.ends {
      if ends.has(from) { ends.has(to) }
    }

    prove reach.ends.count((_, ends) => ends.has(from))
      <= reach.ends.count((_, ends) => ends.has(to))
  }
}
