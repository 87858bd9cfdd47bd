import test_tabs { BrowserTab, css, open_tab }
import ./helpers {
  answers_are_final, asked, follow, heard, left_behind, link_for, open_with, text_of,
}
import ./parts/asking { out_of_date }

with test_tabs

type Person = ada | ben
type Key = one | two | three
type Look = at_ranking | at_drill
type Step = answer(Key) | drill(Key) | look(Look) | undo | switch_to(Person) | reload
type Steps = List<(Bool, Step)> where it.size <= 12

// A line of a learner's copy, and whether Ranking or Drill has been shown for them since.
data Given { line: Text, is_final: Bool = false }

fn shows_ranking_or_drill(tab: BrowserTab) -> Bool {
  tab.address() is "/?screen=ranking" | "/?screen=drill"
}

fn switch_to(tab: BrowserTab, name: Str) {
  tab.click("Learners")
  if tab.is_visible("Switch to {name}") { tab.click("Switch to {name}") }
}

fn answer_lines(tab: BrowserTab, name: Str) -> List<Text> {
  switch_to(tab, name)
  if not tab.is_visible("Copy my answers") { return [] }
  tab.click("Copy my answers")
  (tab.copied() else "").lines()[2..].map(line => "{line}")
}

// Presses the key, and returns the line that the screen said it stood for, if it had a question.
fn give(tab: BrowserTab, key: Key) -> Text? {
  label = try tab.texts(css(".choices button")).get(Int(key))
  line = "{asked(tab)}: {label[2..].lower_ascii()}"
  tab.press_in(css("h1"), label[..1])
  line
}

test "whatever two tabs do, each learner has just the answers that they gave" (steps: Steps) {
  set_time_limit(120s)
  first = open_with("prefix: not\nleft: plus\npostfix: squared")
  helpers.add_learner(first, "ben")
  helpers.add_learner(first, "ada")
  second = open_tab("/")
  var model: [List<Given>; 2] = [[], []], person = Person.ada
  for (is_first, step) in steps {
    tab = if is_first { first } else { second }
    tab.click("Questions")
    edit given = model[Int(person)]
    match step {
      :answer(key) => if give(tab, key) is some(line) { given.push(Given { line }) }
      :drill(key) => {
        tab.click("Drill")
        if give(tab, key) is some(line) { given.push(Given { line }) }
      }
      :look(look) => tab.click(if look == :at_ranking { "Ranking" } else { "Drill" })
      :undo => {
        tab.press_in(css("h1"), "u")
        if given.last() is some(last) and not last.is_final { _ = given.pop() }
      }
      :switch_to(other) => {
        switch_to(tab, other.name)
        person = other
      }
      :reload => tab.reload()
    }

    if shows_ranking_or_drill(first) or shows_ranking_or_drill(second) {
      for edit it in model[Int(person)] { it.is_final = true }
    }
  }

  expect answer_lines(second, "Learner 1") == []
  for who in Person.all {
    expect answer_lines(first, who.name) == model[Int(who)].map(it => it.line)
  }
}

test "a tab that's behind answers for the learner that it shows, and loses nobody's answers" {
  other = open_with("prefix: not, negative\npostfix: squared")
  helpers.add_learner(other, "Ada")
  var from_ben = ""
  behind = left_behind(other, "/", () => {
    helpers.add_learner(other, "Ben")
    from_ben = give(other, :two) else panic("Ben has a question")
  })

  from_ada = give(behind, :one) else panic("Ada has a question")
  expect answer_lines(behind, "Ada") == [from_ada] and answer_lines(behind, "Ben") == [from_ben]
}

test "a tab that's behind can't drill a question whose first answer has been taken back" {
  other = open_with("prefix: not\npostfix: squared")
  other.press("2")
  behind = left_behind(other, "/?screen=drill", () => other.press("u"))
  behind.press("1")
  expect behind.stored(:local, "learners") == other.stored(:local, "learners")
  expect heard(behind) == "{out_of_date} Nothing left to drill."
}

test "a tab that's behind can't give a second first answer" {
  other = open_with("prefix: not\npostfix: squared")
  helpers.add_learner(other, "Ada")
  behind = left_behind(other, "/?screen=questions", () => other.press("2"))
  behind.press("1")
  expect behind.stored(:local, "learners") == other.stored(:local, "learners")
  expect heard(behind) == "{out_of_date} That’s every question."
}

test "a tab that's behind can't undo an answer that another has shown at Ranking" {
  other = open_with("prefix: not\npostfix: squared")
  other.press("2")
  behind = left_behind(other, "/?screen=questions", () => other.click("Ranking"))
  behind.press("u")
  expect behind.stored(:local, "learners") == other.stored(:local, "learners")
  expect heard(behind) == answers_are_final
}

test "answers that were saved before any could be final still open, and can be undone" {
  tab = open_with("prefix: not\npostfix: squared")
  operators =
    `"left":{"name":"not","position":"prefix"},"right":{"name":"squared","position":"postfix"}`
  ada = `{"id":7,"name":"Ada","answers":[{` + operators + `,"chosen":"right"}]}`
  tab.store(:local, "learners", `{"learners":[` + ada + `],"current_index":0}`)
  expect answer_lines(tab, "Ada") == ["not y squared: y squared"]
  tab.click("Questions")
  tab.press("u")
  expect heard(tab).starts_with("Taken back.")
}

test "a tab that's behind can't take a learner past the stop of a round that has resumed" {
  other = open_with("left: times\nleft: plus\nask: plus")
  other.press("1")
  behind = left_behind(other, "/?screen=questions", () => other.press("u"))
  behind.click("Keep going")
  expect heard(behind).starts_with("Short round: question 1 of 1.")
  behind.press("1")
  expect heard(behind) == "That’s the short round."
}

test "answers that were saved before there were rounds count for one, and lead to its stop" {
  tab = open_with("prefix: not, negative\npostfix: squared\nask: not, squared")
  operators =
    `"left":{"name":"not","position":"prefix"},"right":{"name":"squared","position":"postfix"}`
  ada = `{"id":7,"name":"Ada","answers":[{` + operators + `,"chosen":"right"}],"final_count":1}`
  tab.store(:local, "learners", `{"learners":[` + ada + `],"current_index":0}`)
  expect text_of(tab, "h2") == "That’s the short round"
    and text_of(tab, "#left") == "1 question left"
}

type Move = answer | undo | keep_going | revise(Bool) | switch_to(Person) | reload
type Moves = List<(Bool, Move)> where it.size <= 14

// What the model knows of a learner.
data Place { answered: List<Text> = [], has_gone_on: Bool = false }

const four_questions = "prefix: a, b, c, d\npostfix: end\nask: a, end"

test "whatever two tabs do, each learner gets the round, and then its stop" (moves: Moves) {
  set_time_limit(120s)
  first = open_with(four_questions)
  for name in ["ben", "ada"] { helpers.add_learner(first, name) }
  second = open_tab("/")
  var model = [Place {}, Place {}], person = Person.ada, round: List<Text> = ["a y end"]
  for (is_first, move) in moves {
    (tab, other) = if is_first { (first, second) } else { (second, first) }
    edit place = model[Int(person)]
    match move {
      :answer => {
        question = asked(tab)
        tab.press_in(css("h1"), "1")
        if not question.is_empty() { place.answered.push(question) }
        if round.has(question) { place.has_gone_on = false }
      }
      :undo => {
        tab.press_in(css("h1"), "u")
        _ = place.answered.pop()
      }
      :keep_going => if tab.is_visible("Keep going") {
        tab.press_in("Keep going", "enter")
        place.has_gone_on = true
      }
      :revise(is_longer) => {
        round = if is_longer { ["a y end", "b y end"] } else { ["a y end"] }
        text = if is_longer { "{four_questions}\nask: b, end" } else { four_questions }
        follow(tab, link_for(text))
      }
      :switch_to(next) => {
        switch_to(tab, next.name)
        tab.click("Questions")
        person = next
      }
      :reload => tab.reload()
    }

    Place { answered, has_gone_on } = model[Int(person)]
    done = round.count(question => answered.has(question))
    expect done == round.size or round.has(asked(other))
    expect text_of(other, "h2")
      == if done < round.size {
        "Short round: question {done + 1} of {round.size}"
      } else if answered.size == 4 {
        "That’s every question"
      } else if has_gone_on {
        "Question {answered.size + 1} of 4"
      } else {
        "That’s the short round"
      }
  }
}

test "what the browser had no room for is still there on coming back to the tab" {
  tab = open_with("left: plus")
  tab.press("1")
  tab.set_storage_full(true)
  follow(tab, link_for(four_questions))
  tab.press("1")
  tab.hide()
  tab.show()
  expect text_of(tab, "h2") == "That’s the short round" and heard(tab) == "That’s the short round."
}
