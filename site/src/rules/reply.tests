import ./helpers { question_in, table_of }

fn reply_to(spoken: Str, typed: Str) -> Reply? {
  read(question_in(table_of("left: divided by, repeat\nleft: plus"), spoken), typed)
}

test "a side is picked by number, by its words or by its operator" {
  for typed in ["1", " plus", "X  Plus y"] {
    expect reply_to("x plus y divided by z", typed) == some(:choose(:left))
  }

  for typed in ["2 ", "Divided by", "y divided by z"] {
    expect reply_to("x plus y divided by z", typed) == some(:choose(:right))
  }

  for typed in ["3", "?", "Not sure"] {
    expect reply_to("x plus y divided by z", typed) == some(:choose(none))
  }
}

test "what doesn't pick one side isn't taken for an answer" {
  expect reply_to("x plus y plus z", "plus") is none
  expect reply_to("x plus y plus z", "12") is none
  expect reply_to("x plus y plus z", "") == some(:repeat)
}

test "an operator's name comes before a command's whole word" {
  expect reply_to("x plus y repeat z", "repeat") == some(:choose(:right))
  expect reply_to("x plus y plus z", "repeat") == some(:repeat)
}
