// The copies, sentences and steps that the tests of exchange.stet share.
import test_tabs { BrowserTab, css }
import ../helpers { add_pasted }

pub const from_ada = "Answers from: Ada\nLearner number: 7\nnegative y power z: negative y\n"
pub const cut_short = "not y and z: y an"

pub const adas_copy = """
  Answers from: Ada
  Learner number: 7
  x plus y times z: x plus y
  not y equals z: not sure

  """

pub const correction = adas_copy.replace(": x plus y", ": y times z")
pub const not_saved = "Not saved. This browser couldn’t store these answers, so keep the copy."
pub const not_added = "looks like an answer, but wasn’t added."
pub const passed_over = "Passed over a quoted copy from Ada."
pub type Sender = ada | ben

pub fn copy_with(name: Str, number: Int, picks: [Bool]) -> Text {
  lines = picks.map(is_left => "not y and z: {if is_left { "not y" } else { "y and z" }}\n")
  "Answers from: {name}\nLearner number: {number}\n{lines.join("")}"
}

pub fn quoted(text: Str, mark: Str = "> ") -> Text {
  text.lines().map(line => "{mark}{line}\n").join("")
}

// Adds the text as a paste, or as a file that has another after it.
pub fn deliver(tab: BrowserTab, text: Str, is_file: Bool) {
  if not is_file { return add_pasted(tab, text) }
  tab.add_file("a.txt", "text/plain", text.bytes)
  tab.add_file("b.txt", "text/plain", copy_with("Ben", 8, [true]).bytes)
  tab.drop_files(css(".drop-zone"), ["a.txt", "b.txt"])
}
