// Beliefs as links from one operator to another, and the chains and circles that they form.
import ./answer { Answer }
import ./belief { Belief, beliefs_in, believed_order }
import ./operators { Operator, Table }
import ./question { Pair, is_named, pairs_in }

// `from` goes before `to`, or if `is_level`, they're level, and there's a link back too.
pub data Link { from: Operator, to: Operator, is_level: Bool }

pub fn links_in(beliefs: [Belief]) -> List<Link> {
  claim every link in result {
    any belief in beliefs { says(belief, link) and not belief.pair.is_repeat() }
  }

  // Only a belief about a run of one operator, which ranks nothing, has no link.
  claim every belief in beliefs {
    every link: Link {
      if says(belief, link) and not belief.pair.is_repeat() { result.has(link) }
    }
  }

  var links = List<Link>()
  for belief in beliefs {
    if belief.pair.is_repeat() { continue }
    (first, second) = (belief.pair.first.operator(), belief.pair.second.operator())
    is_level = belief.order is :left_to_right | :right_to_left
    if belief.order != :second_wins { links.push(Link { from: first, to: second, is_level }) }
    if belief.order != :first_wins { links.push(Link { from: second, to: first, is_level }) }
  }

  links
}

pub spec fn says(belief: Belief, link: Link) -> Bool {
  is_forward =
    link.from == belief.pair.first.operator() and link.to == belief.pair.second.operator()
  is_backward =
    link.to == belief.pair.first.operator() and link.from == belief.pair.second.operator()
  match belief.order {
    :first_wins => is_forward and not link.is_level
    :second_wins => is_backward and not link.is_level
    else => (is_forward or is_backward) and link.is_level
  }
}

// Two operators are linked just as the belief about those two says, and not at all without one.
pub proof fn links_are_what_is_believed(answers: [Answer], table: Table, pair: Pair, link: Link) {
  require pairs_in(table).has(pair) and not pair.is_repeat()
  require is_named(pair, link.from.name, link.to.name)

  spec beliefs = beliefs_in(answers, table)
  claim links_in(beliefs).has(link)
    == (believed_order(answers, pair) is some(order) and says(Belief { pair, order }, link))

  // No other pair's belief could have made the link, since no other pair has those names.
  prove every belief in beliefs {
    if says(belief, link) { belief.pair == pair }
  }
}

// Whether each link of `chain` begins where the one before it ended, from `start` to `end`.
spec fn leads(chain: [Link], start: Operator, end: Operator) -> Bool {
  if chain.is_empty() { return start == end }
  chain[0].from == start
    and chain[chain.size - 1].to == end
    and every at in 1..chain.size { chain[at - 1].to == chain[at].from }
}

// Whether some chain of these links, which may be empty, leads from `start` to `end`.
pub spec fn has_chain(links: [Link], start: Operator, end: Operator) -> Bool {
  opaque

  any chain: List<Link> { is_made_of(chain, links) and leads(chain, start, end) }
}

// A chain can't leave a set of operators that no single link leaves.
pub proof fn stays_inside(links: [Link], inside: [Operator], start: Operator, end: Operator) {
  require every link in links {
    if inside.has(link.from) { inside.has(link.to) }
  }

  claim if inside.has(start) and has_chain(links, start, end) { inside.has(end) }

  prove every chain: List<Link> {
    if inside.has(start) and is_made_of(chain, links) and leads(chain, start, end) {
      inside.has(end)
    }
  } by {
    prove every at in 0..chain.size { inside.has(chain[at].to) }
  }
}

// A shortest chain to each operator that links lead to from `start`, including `start` itself.
pub fn chains_from(links: [Link], start: Operator) -> Map<Operator, List<Link>> {
  claim every end, chain in result { is_made_of(chain, links) and leads(chain, start, end) }
  claim every end: Operator { result.has(end) == has_chain(links, start, end) }
  claim result.has(start)
  claim every link in links {
    if result.has(link.from) { result.has(link.to) }
  }

  var chains = Map<Operator, List<Link>>(), reached = [start].list(), at = 0
  chains[start] = []
  while at < reached.size {
    invariant 0 <= at <= reached.size and chains.has(start)
    invariant every operator: Operator { chains.has(operator) == reached.has(operator) }
    invariant every link in links {
      if reached[..at].has(link.from) { chains.has(link.to) }
    }

    for done, link in links {
      invariant 0 <= at < reached.size and chains.has(start)
      invariant every operator: Operator { chains.has(operator) == reached.has(operator) }
      invariant every other in links {
        if reached[..at].has(other.from) { chains.has(other.to) }
      }

      invariant every other in links[..done] {
        if other.from == reached[at] { chains.has(other.to) }
      }

      if link.from != reached[at] or chains.has(link.to) { continue }
      chains[link.to] = chains[link.from] + [link]
      reached.push(link.to)
    }

    at += 1
  }

  prove every end: Operator {
    if has_chain(links, start, end) { chains.has(end) }
  } by {
    stays_inside(links, reached, start, end)
  }

  chains
}

spec fn is_made_of(chain: [Link], links: [Link]) -> Bool {
  every link in chain { links.has(link) }
}

// A chain that puts an operator before another, and then comes back to it. No table could agree
// with all of its links.
pub type Circle { pub readonly links: List<Link> }
  claim not @links.is_empty() and not @links[0].is_level
  claim leads(@links, @links[0].from, @links[0].from)

// A shortest circle that begins with `first`.
fn circle_through(first: Link, ways_back: Map<Operator, List<Link>>) -> Circle? {
  proved require every end, chain in ways_back { leads(chain, first.to, end) }
  claim if result is some(circle) { circle.links == [first] + ways_back[first.from] }
  claim (result is not none) == (not first.is_level and ways_back.has(first.from))

  if first.is_level { return none }
  Circle { links: [first].list() + try ways_back.get(first.from) }
}

// Whether `link` says "goes before", and other links lead back to where it began.
pub spec fn is_circular(link: Link, links: [Link]) -> Bool {
  not link.is_level and has_chain(links, link.to, link.from)
}

// Enough circles, from the shortest, to show each "goes before" that's part of any circle.
pub fn circles_in(links: [Link]) -> List<Circle> {
  claim every circle in result { is_made_of(circle.links, links) }
  claim every link in links {
    if is_circular(link, links) {
      any circle in result { circle.links.has(link) }
    }
  }

  var circles = List<Circle>()
  candidates = shortest_circles(links).sorted_by(circle => circle.links.size)
  for at, circle in candidates {
    invariant every done in candidates[..at] {
      circles.any(listed => listed.links.has(done.links[0]))
    }

    if not circles.any(listed => listed.links.has(circle.links[0])) { circles.push(circle) }
  }

  circles
}

fn shortest_circles(links: [Link]) -> List<Circle> {
  claim every circle in result { is_made_of(circle.links, links) }
  claim every link in links {
    if is_circular(link, links) { begins_one(link, result) }
  }

  var circles = List<Circle>()
  starts = Set.of(links.map(link => link.to))
  for start in starts {
    invariant every circle in circles { is_made_of(circle.links, links) }
    invariant every link in links {
      if is_circular(link, links) and not _rest.has(link.to) { begins_one(link, circles) }
    }

    ways_back = chains_from(links, start)
    spec earlier = circles
    for at, link in links {
      invariant every circle in circles { is_made_of(circle.links, links) }
      invariant every circle in earlier { circles.has(circle) }
      invariant every done in links[..at] {
        if is_circular(done, links) and done.to == start { begins_one(done, circles) }
      }

      if link.to == start and circle_through(link, ways_back) is some(circle) {
        circles.push(circle)
      }
    }
  }

  circles
}

spec fn begins_one(link: Link, circles: [Circle]) -> Bool {
  any circle in circles { circle.links[0] == link }
}

// Whether a table with these levels would agree with the link.
spec fn fits(link: Link, levels: Map<Operator, Int>) -> Bool {
  (from, to) = (levels.get(link.from) else 0, levels.get(link.to) else 0)
  if link.is_level { from == to } else { from < to }
}

// Nobody is told of a circle in beliefs that some order of levels would explain.
pub proof fn no_table_agrees_with(circle: Circle, levels: Map<Operator, Int>) {
  claim not every link in circle.links { fits(link, levels) }

  if every link in circle.links { fits(link, levels) } {
    prove every at in 0..circle.links.size {
      (levels.get(circle.links[0].from) else 0) < (levels.get(circle.links[at].to) else 0)
    }
  }
}

pub fn Link.spoken(self) -> Text {
  "“{@from.name}” {if @is_level { "is level with" } else { "goes before" }} “{@to.name}”"
}
