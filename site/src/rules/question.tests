import ./helpers { table_of }

test "a table has one question for each way that two operators can want the same value" {
  table = table_of("postfix: squared\nprefix: negative\nright: to\nleft: plus\nprefix: not")
  expect questions_in(table).map(it => "{it.spoken()}: {it.part(it.correct())}") == [
    "negative y squared: y squared",
    "x to y squared: y squared",
    "x plus y squared: y squared",
    "not y squared: y squared",
    "negative y to z: negative y",
    "negative y plus z: negative y",
    "x to y to z: y to z",
    "x to y plus z: x to y",
    "x plus y to z: y to z",
    "not y to z: y to z",
    "x plus y plus z: x plus y",
    "not y plus z: y plus z",
  ]
}
