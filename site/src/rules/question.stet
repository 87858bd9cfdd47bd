// A question puts two operators on either side of one value, y, and asks which of them gets it.
// With only two operators in it, an answer can't be about any others.
import json { Json }
import ./expression { Expression }
import ./grouping
import ./operators { Entry, Table, goes_first }

pub type Side = left | right
pub Side is Json

pub fn Side.other(self) -> Side {
  if self == :left { :right } else { :left }
}

pub data Question { left: Entry, right: Entry } where can_meet(left, right)

fn can_meet(left: Entry, right: Entry) -> Bool {
  left.operator().takes_right_value() and right.operator().takes_left_value()
}

// The side that the table works out first.
pub fn Question.correct(self) -> Side {
  // That's the side that's innermost in the expression's one grouping.
  claim grouping.group([@left, @right]) == match result {
    :left => :node(:node(:leaf, @left, :leaf), @right, :leaf)
    :right => :node(:leaf, @left, :node(:leaf, @right, :leaf))
  }

  if goes_first(@left, @right) { :left } else { :right }
}

pub fn Question.expression(self) -> Expression {
  first = if @left.kind == :prefix { "" } else { "x" }
  last = if @right.kind == :postfix { "" } else { "z" }
  Expression { operators: [@left, @right], values: [first, "y", last] }
}

pub fn Question.spoken(self) -> Text { @expression().spoken() }

// One side of "x plus y times z" is "x plus y", and the other is "y times z".
pub fn Question.part(self, side: Side) -> Text {
  values = @expression().values
  match side {
    :left => Expression { operators: [@left], values: values[..2] }.spoken()
    :right => Expression { operators: [@right], values: values[1..] }.spoken()
  }
}

// Two operators in the table's order. An infix operator also makes a pair with itself, since
// "x minus y minus z" has two ways to go.
pub data Pair { first: Entry, second: Entry }

pub fn Pair.is_repeat(self) -> Bool { @first == @second }

// The question that has `first` on the left, if they can stand that way round.
pub fn Pair.forward(self) -> Question? { question_of(@first, @second) }

pub fn Pair.backward(self) -> Question? { question_of(@second, @first) }

fn question_of(left: Entry, right: Entry) -> Question? {
  if can_meet(left, right) { Question { left, right } } else { none }
}

pub fn Pair.questions(self) -> List<Question> {
  var questions = List<Question>()
  if @forward() is some(question) { questions.push(question) }
  if @backward() is some(question) and not @is_repeat() { questions.push(question) }
  questions
}

// Every pair that has a question. Two prefix operators never want the same value, and nor do two
// postfix ones.
pub fn pairs_in(table: Table) -> List<Pair> {
  var pairs = List<Pair>()
  for at, first in table.entries {
    for second in table.entries[at..] {
      pair = Pair { first, second }
      if not pair.questions().is_empty() { pairs.push(pair) }
    }
  }

  pairs
}

pub fn questions_in(table: Table) -> List<Question> {
  pairs_in(table).flat_map(it => it.questions())
}
