// The one way in which a table groups an expression.
//
// Here an expression is just its operators, from left to right, since its values make no
// difference.
import ./operators { Entry, goes_first }

// A `leaf` is the place beside an operator. It holds a value, unless it's on the side where a
// prefix or a postfix operator takes none.
pub type Grouping = leaf | node(left: Grouping, operator: Entry, right: Grouping)

pub spec fn operators_in(grouping: Grouping) -> [Entry] {
  match grouping {
    :leaf => []
    :node(left, operator, right) => operators_in(left) + [operator] + operators_in(right)
  }
}

// What it means to follow the table: wherever one operator is worked out before another that's
// waiting for the same value, the table says that it goes first.
pub spec fn follows_table(grouping: Grouping) -> Bool {
  match grouping {
    :leaf => true
    :node(left, operator, right) => follows_table(left)
      and end_wins(left, operator)
      and follows_table(right)
      and start_wins(operator, right)
  }
}

// Every operator that works on the last value of `part` goes before `next`.
spec fn end_wins(part: Grouping, next: Entry) -> Bool {
  match part {
    :leaf => true
    :node(_, operator, right) => goes_first(operator, next) and end_wins(right, next)
  }
}

// Every operator that works on the first value of `part` goes before `previous`.
spec fn start_wins(previous: Entry, part: Grouping) -> Bool {
  match part {
    :leaf => true
    :node(left, operator, _) => not goes_first(previous, operator) and start_wins(previous, left)
  }
}

// Every expression has a grouping that follows the table, and this is it.
pub fn group(expression: [Entry]) -> Grouping {
  claim operators_in(result) == expression
  claim follows_table(result)

  var grouping = Grouping.leaf
  for operator in expression { grouping = extend(grouping, operator) }
  grouping
}

// Adds an operator at the right end, where it takes the largest part that's worked out before it.
fn extend(take grouping: Grouping, next: Entry) -> Grouping {
  claim operators_in(result) == operators_in(grouping) + [next]
  claim if follows_table(grouping) { follows_table(result) }
  claim every previous: Entry {
    if start_wins(previous, grouping)
        and not (end_wins(grouping, next) and goes_first(previous, next)) {
      start_wins(previous, result)
    }
  }

  if is_done_before(grouping, next) { return :node(grouping, next, :leaf) }
  :node(left, operator, right) = take grouping else panic("a leaf is done before any operator")
  :node(left, operator, extend(right, next))
}

fn is_done_before(part: Grouping, next: Entry) -> Bool {
  claim result == end_wins(part, next)

  :node(_, operator, right) = part else return true
  goes_first(operator, next) and is_done_before(right, next)
}

// Among infix operators, nothing has to wait for an operator from a later level of the table.
pub proof fn no_operator_waits_for_a_later_level(grouping: Grouping) {
  require follows_table(grouping)
  require every entry in operators_in(grouping) { entry.kind.position == :infix }
  claim if grouping is :node(_, outer, _) {
    every inner in operators_in(grouping) { inner.level <= outer.level }
  }

  if grouping is :node(left, _, right) {
    no_operator_waits_for_a_later_level(left)
    no_operator_waits_for_a_later_level(right)
  }
}

// Among infix operators of one level, a run goes in that level's direction.
pub proof fn a_level_keeps_its_direction(left: Grouping, outer: Entry, right: Grouping) {
  require follows_table(:node(left, outer, right))
  require every entry in operators_in(left) + operators_in(right) {
    entry.kind.position == :infix and (entry.level != outer.level or entry.kind == outer.kind)
  }

  claim if outer.kind == :left {
    every inner in operators_in(right) { inner.level < outer.level }
  }

  claim if outer.kind == :right {
    every inner in operators_in(left) { inner.level < outer.level }
  }

  // Each side's outermost operator is from the latest level on that side,
  no_operator_waits_for_a_later_level(left)

  // so only those two have to be compared with `outer`.
  no_operator_waits_for_a_later_level(right)
}

// Whether no prefix operator comes straight after a postfix one, which would leave two values side
// by side.
pub spec fn is_joined_up(expression: [Entry]) -> Bool {
  every at in 1..expression.size {
    expression[at - 1].kind != :postfix or expression[at].kind != :prefix
  }
}

spec fn has_no_stray_part(grouping: Grouping) -> Bool {
  :node(left, operator, right) = grouping else return true
  (operator.kind != :prefix or left == :leaf)
    and (operator.kind != :postfix or right == :leaf)
    and has_no_stray_part(left)
    and has_no_stray_part(right)
}

// Whatever their levels, a prefix operator never takes what's before it, nor a postfix one what's
// after it. So "x power negative y" is never "(x power) negative y".
pub proof fn operators_keep_to_their_sides(grouping: Grouping) {
  require follows_table(grouping) and is_joined_up(operators_in(grouping))
  claim has_no_stray_part(grouping)

  if grouping is :node(left, operator, right) {
    operators_keep_to_their_sides(left)
    operators_keep_to_their_sides(right)
  }
}

// No expression has a second grouping that follows the table.
pub proof fn has_one_grouping(a: Grouping, b: Grouping) {
  require follows_table(a) and follows_table(b) and operators_in(a) == operators_in(b)
  claim a == b
  decreases operators_in(a).size

  if a is :node(_, _, _) and b is :node(_, _, _) {
    can_be_rebuilt(a)
    can_be_rebuilt(b)
    has_one_grouping(without_last(a), without_last(b))
  }
}

// A grouping that follows the table is decided by its last operator and the grouping of the rest.
proof fn can_be_rebuilt(grouping: Grouping) {
  require follows_table(grouping) and grouping != :leaf

  spec rest = without_last(grouping)
  spec last = operators_in(grouping)[operators_in(grouping).size - 1]
  claim operators_in(grouping) == operators_in(rest) + [last]
  claim follows_table(rest)
  claim grouping == with_last(rest, last)
  claim every previous: Entry {
    if start_wins(previous, grouping) {
      start_wins(previous, rest) and not (goes_first(previous, last) and end_wins(rest, last))
    }
  }

  if grouping is :node(_, _, right) and right != :leaf { can_be_rebuilt(right) }
}

spec fn without_last(grouping: Grouping) -> Grouping {
  :node(left, operator, right) = grouping else return :leaf
  if right == :leaf { left } else { :node(left, operator, without_last(right)) }
}

spec fn with_last(grouping: Grouping, last: Entry) -> Grouping {
  if not end_wins(grouping, last) and grouping is :node(left, operator, right) {
    :node(left, operator, with_last(right, last))
  } else {
    :node(grouping, last, :leaf)
  }
}

test "a level that goes first is grouped first, and a tie goes by the level's direction" {
  power = Entry { name: "power", kind: :right, level: 1 }
  minus = Entry { name: "minus", kind: :left, level: 2 }
  only_power = Grouping.node(:leaf, power, :leaf)
  expect group([]) == :leaf
  expect group([minus, power]) == :node(:leaf, minus, only_power)
  expect group([power, minus]) == :node(only_power, minus, :leaf)
  expect group([power, power]) == :node(:leaf, power, only_power)
  expect group([minus, minus]) == :node(:node(:leaf, minus, :leaf), minus, :leaf)
}
