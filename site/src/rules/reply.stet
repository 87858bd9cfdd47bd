// What a learner can say to a question, and how it's read from what they type.
import ./question { Question, Side }
import ./words

pub type Reply = choose(Side?) | repeat | undo

// A side is picked by its number, by its words or by its operator's name.
pub fn read(question: Question, typed: Str) -> Reply? {
  // Each key that the page tells of does the same thing, whatever the operators are called.
  claim match words.split(typed).join(" ") {
    "1" => result == some(:choose(:left))
    "2" => result == some(:choose(:right))
    "3" => result == some(:choose(none))
    "r" => result == some(:repeat)
    "u" => result == some(:undo)
    else => true
  }

  text = words.tidy(typed)
  if text is not "1" | "2" | "3" | "r" | "u" and named_side(question, text) is some(side) {
    return :choose(side)
  }

  match text {
    "1" => :choose(:left)
    "2" => :choose(:right)
    "3" | "?" | "not sure" => :choose(none)
    "" | "r" | "repeat" => :repeat
    "u" | "undo" => :undo
    else => none
  }
}

fn named_side(question: Question, text: Str) -> Side? {
  is_left = text == question.part(:left) or text == question.left.name
  is_right = text == question.part(:right) or text == question.right.name
  if is_left == is_right { none } else if is_left { :left } else { :right }
}
