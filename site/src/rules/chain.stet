// Beliefs as links from one operator to another, and the chains and circles that they form.
import ./answer { Answer }
import ./belief { Belief, beliefs_in, believed_order }
import ./operators { Operator, Table }
import ./question { Pair, is_named, names_tell_pairs_apart, pairs_in }

// `from` goes before `to`, or if `is_level`, they're level, and there's a link back too.
pub data Link { from: Operator, to: Operator, is_level: Bool }

pub fn links_in(beliefs: [Belief]) -> List<Link> {
  claim every link in result {
    any belief in beliefs { says(belief, link) and not belief.pair.is_repeat() }
  }

  // Only a belief about a run of one operator, which ranks nothing, has no link.
  claim every belief in beliefs {
    every link: Link {
      if says(belief, link) and not belief.pair.is_repeat() { result.has(link) }
    }
  }

  var links = List<Link>()
  for belief in beliefs {
    if belief.pair.is_repeat() { continue }
    (first, second) = (belief.pair.first.operator(), belief.pair.second.operator())
    is_level = belief.order is :left_to_right | :right_to_left
    if belief.order != :second_wins { links.push(Link { from: first, to: second, is_level }) }
    if belief.order != :first_wins { links.push(Link { from: second, to: first, is_level }) }
  }

  links
}

pub spec fn says(belief: Belief, link: Link) -> Bool {
  is_forward =
    link.from == belief.pair.first.operator() and link.to == belief.pair.second.operator()
  is_backward =
    link.to == belief.pair.first.operator() and link.from == belief.pair.second.operator()
  match belief.order {
    :first_wins => is_forward and not link.is_level
    :second_wins => is_backward and not link.is_level
    else => (is_forward or is_backward) and link.is_level
  }
}

// Two operators are linked just as the belief about those two says, and not at all without one.
pub proof fn links_are_what_is_believed(answers: [Answer], table: Table, pair: Pair, link: Link) {
  require pairs_in(table).has(pair) and not pair.is_repeat()
  require is_named(pair, link.from.name, link.to.name)

  spec beliefs = beliefs_in(answers, table)
  claim links_in(beliefs).has(link)
    == (believed_order(answers, pair) is some(order) and says(Belief { pair, order }, link))

  prove every belief in beliefs {
    if says(belief, link) { belief.pair == pair }
  } by {
    names_tell_pairs_apart(table, pair, belief.pair)
  }

  if believed_order(answers, pair) is some(order) { prove beliefs.has(Belief { pair, order }) }
}

// Whether each link of `chain` begins where the one before it ended, from `start` to `end`.
spec fn leads(chain: [Link], start: Operator, end: Operator) -> Bool {
  if chain.is_empty() { return start == end }
  chain[0].from == start
    and chain[chain.size - 1].to == end
    and every at in 1..chain.size { chain[at - 1].to == chain[at].from }
}

// A shortest chain to each operator that links lead to from `start`, including `start` itself.
pub fn chains_from(links: [Link], start: Operator) -> Map<Operator, List<Link>> {
  claim every end, chain in result { is_made_of(chain, links) and leads(chain, start, end) }

  var chains = Map<Operator, List<Link>>(), reached = [start].list(), at = 0
  chains[start] = []
  while at < reached.size {
    for link in links {
      if link.from != reached[at] or chains.has(link.to) { continue }
      chains[link.to] = chains[link.from] + [link]
      reached.push(link.to)
    }

    at += 1
  }

  chains
}

spec fn is_made_of(chain: [Link], links: [Link]) -> Bool {
  every link in chain { links.has(link) }
}

// A chain that puts an operator before another, and then comes back to it. No table could agree
// with all of its links.
pub type Circle { pub readonly links: List<Link> }
  claim not @links.is_empty() and not @links[0].is_level
  claim leads(@links, @links[0].from, @links[0].from)

// A shortest circle that begins with `first`.
fn circle_through(first: Link, ways_back: Map<Operator, List<Link>>) -> Circle? {
  proved require every end, chain in ways_back { leads(chain, first.to, end) }
  claim if result is some(circle) { circle.links == [first] + ways_back[first.from] }

  if first.is_level { return none }
  Circle { links: [first].list() + try ways_back.get(first.from) }
}

// Enough circles, from the shortest, to show each "goes before" that's part of any circle.
pub fn circles_in(links: [Link]) -> List<Circle> {
  claim every circle in result { is_made_of(circle.links, links) }

  var circles = List<Circle>()
  for circle in shortest_circles(links).sorted_by(circle => circle.links.size) {
    if not circles.any(listed => listed.links.has(circle.links[0])) { circles.push(circle) }
  }

  circles
}

fn shortest_circles(links: [Link]) -> List<Circle> {
  claim every circle in result { is_made_of(circle.links, links) }

  var circles = List<Circle>()
  for start in Set.of(links.map(link => link.to)) {
    ways_back = chains_from(links, start)
    for link in links {
      if link.to == start and circle_through(link, ways_back) is some(circle) {
        circles.push(circle)
      }
    }
  }

  circles
}

pub fn Link.spoken(self) -> Text {
  "“{@from.name}” {if @is_level { "is level with" } else { "goes before" }} “{@to.name}”"
}
