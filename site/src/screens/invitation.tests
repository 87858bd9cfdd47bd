import json
import test_tabs { BrowserTab, css, open_tab, wait }
import ../helpers {
  add_pasted, answer_survey, asked, follow, left_behind, link_for, open_with, save_table, text_of,
}

with test_tabs

// The part of a designer's link that follows the site's address.
fn link_to(source: Str) -> Text {
  designer = open_tab("/?screen=table", browser: "designer")
  save_table(designer, source)
  designer.click("Copy the link for learners")
  "/#{(designer.copied() else "").cut('#').1 else ""}"
}

const tiny = "language: C# & co\nprefix: größe #\npostfix: percent %"

test "a link takes a learner to the designer's questions, without showing the table" {
  tab = open_tab(link_to(tiny), browser: "learner")
  expect text_of(tab, "h1") == "Try the operators of C# & co"
  expect text_of(tab, "#offer").starts_with("It takes 1 short question,")
  expect not tab.screen().contains("percent") and not tab.is_visible("Keep my table")
  tab.click("Start the questions")
  expect asked(tab) == "größe y percent" and text_of(tab, ".in-code") == "In code: # y %"
  expect tab.address() == "/?screen=questions"
}

test "a link doesn't replace someone's own table unless they agree" {
  tab = open_with("language: Mine\nleft: plus")
  tab.visit(link_to(tiny))
  expect text_of(tab, ".alert").starts_with("This replaces the table for Mine")
  wait(24h * 365)
  tab.click("Keep my table")
  expect tab.is_visible("In use: Mine")
}

test "a damaged link says so" {
  link = link_to(tiny)
  tab = open_tab(link[..link.size - 4])
  expect text_of(tab, "h1") == "That link is damaged"
  tab.click("Go on without it")
  expect text_of(tab, "h2") == "Question 1 of 35"
}

fn copied_lines(tab: BrowserTab) -> List<Text> {
  tab.click("Copy my answers")
  (tab.copied() else "").lines().map(line => "{line}")
}

test "a link to another language starts a learner afresh, and one to a revised table doesn't" {
  set_time_limit(120s)
  tab = open_tab("/")
  answer_survey(tab, [])
  tab.click("Learners")
  about_sprout = copied_lines(tab)
  tab.visit(link_to(Preset.c.text))
  expect text_of(tab, "#afresh")
    == "This is a different language from Sprout, so you’ll start afresh, as a new learner with no answers. Learner 1 stays listed at Learners, with every answer."
  tab.click("Start the questions")
  expect text_of(tab, "h2") == "Question 1 of 72"
  first = asked(tab)
  tab.press("3")
  tab.click("Learners")
  expect tab.texts(css(".roster b")) == ["Learner 1", "Learner 1 (2)"]
  expect tab.is_visible("Answering now: Learner 1 (2)")
  about_c = copied_lines(tab)
  expect about_c[2..] == ["{first}: not sure"] and about_c[1] != about_sprout[1]

  revised = Preset.c.text
    .replace("language: C", "language: c")
    .replace("left: and &&\nleft: or ||", "left: or ||\nleft: and &&")
  follow(tab, link_to(revised))
  expect text_of(tab, "h2") == "Question 2 of 72"
  tab.click("Learners")
  expect tab.count(css(".roster li")) == 2
  tab.click("Switch to Learner 1")
  expect copied_lines(tab) == about_sprout and about_sprout.size == 2 + 35
}

test "a link adds no learner for someone who has no answers" {
  tab = open_tab("/")
  follow(tab, link_to(Preset.c.text))
  tab.click("Learners")
  expect tab.texts(css(".roster b")) == ["Learner 1"]
}

test "a tab that hasn't heard of a learner's answers still starts them afresh" {
  other = open_tab("/", browser: "elsewhere")
  behind = left_behind(other, link_to(Preset.c.text), () => other.press("1"))
  behind.click("Start the questions")
  expect text_of(behind, ".who") == "C · Learner 1 (2)"
}

test "a tab that hasn't heard of the saved table still compares the link with it" {
  other = open_with("language: One\nleft: plus")
  other.press("1")
  other.click("Table")
  link = link_to("language: One\nright: plus")
  behind = left_behind(other, link, () => save_table(other, "language: Two\nleft: plus"))
  behind.click("Start the questions")
  expect text_of(behind, ".who") == "One · Learner 1 (2)"
}

// Each table has four questions, so they last through the longest run of changes.
table Language | spelling: Str | other_spelling: Str {
  c            | "C"           | "c"
  sharp        | "C#"          | "c#"
  elan         | "Élan"        | "éLAN"
}

fn source_of(language: Language, is_revised: Bool) -> Text {
  if is_revised {
    "language: {language.other_spelling}\nright: plus\nleft: {language.name}"
  } else {
    "language: {language.spelling}\nleft: {language.name}\nleft: plus"
  }
}

type Change = follow(Language, Bool) | save(Language) | switch_to_first
type Changes = List<(Bool, Change)> where it.size <= 4

test "links never mix up two languages' answers, or lose any" (changes: Changes) {
  set_time_limit(120s)
  tab = open_with(source_of(:c, false))
  var language = Language.c, copies: List<List<Text>> = [[]], current = 0
  for (answers_first, change) in changes {
    if answers_first {
      tab.click("Questions")
      copies[current].push("{asked(tab)}: not sure")
      tab.press_in(css("h1"), "3")
    }

    match change {
      :follow(other, is_revised) => {
        tab.visit(link_for(source_of(other, is_revised)))
        is_afresh = other != language and not copies[current].is_empty()
        expect tab.screen().contains("afresh") == is_afresh
        tab.click("Start the questions")
        language = other
        if is_afresh {
          current = copies.size
          copies.push([])
        }
      }
      :save(other) => {
        tab.click("Table")
        save_table(tab, source_of(other, false))
        language = other
      }
      :switch_to_first => {
        tab.click("Learners")
        if current != 0 { tab.click("Switch to Learner 1") }
        current = 0
      }
    }
  }

  tab.visit("/?screen=learners")
  names = tab.texts(css(".roster b"))
  expect names.size == copies.size and tab.is_visible("Answering now: {names[current]}")
  for at, name in names {
    if tab.is_visible("Switch to {name}") { tab.click("Switch to {name}") }
    if copies[at].is_empty() {
      expect tab.is_visible("{name} has no answers to send yet.")
    } else {
      expect copied_lines(tab)[2..] == copies[at]
    }
  }
}

test "a table, link or copy whose underscores were never checked still opens" {
  source = "language: Old\nprefix: x_or\npostfix: bit_and, bit and"
  learner = open_tab("/", browser: "learner")
  follow(learner, link_for(source))
  answer_survey(learner, [])
  learner.click("Learners")

  designer = open_with(source)
  designer.click("Learners")
  add_pasted(designer, copied_lines(learner).join("\n"))
  expect designer.texts(css(".roster small"))[1] == "2 of 2 questions answered"
  for target in ["Table", "Save table"] { designer.click(target) }
  expect text_of(designer, "#table-problem").starts_with("Line 2: rename “x_or”")
}

fn offer_of(source: Str) -> Text {
  text_of(open_tab(link_to(source), browser: "learner"), "#offer")
}

test "a link gives its round's number of questions, and says that more are optional if there are any" {
  terms = "short questions, with no time limit, and you can stop whenever you like."
  optional = "More questions after those are optional."
  expect offer_of("{Preset.sprout.text}\nround: levels") == "It takes 9 {terms} {optional}"
  expect offer_of("ask: bit_and, equals, and\n{Preset.c.text}") == "It takes 6 {terms} {optional}"
  expect offer_of("right: times\nright: plus\nround: levels") == "It takes 4 {terms}"
  expect offer_of(Preset.sprout.text) == "It takes 35 {terms}"
}

// What a screen reader says of the control that has the focus, after its name.
fn description(tab: BrowserTab) -> Text {
  ids = tab.attribute(css(":focus"), "aria-describedby") else ""
  ids.words().list().map(id => text_of(tab, "#{id}")).join(" ")
}

test "the Tab key doesn't skip the warning that a link replaces a table, or starts afresh" {
  link = link_to("language: Tiny\nleft: plus")
  (tab, newcomer) =
    (open_with("language: Mine\nleft: times\nleft: plus"), open_tab(link, browser: "new"))
  tab.press("1")
  tab.visit(link)
  for it in [tab, newcomer] {
    it.press("tab")
    expect it.is_focused("Start the questions")
  }

  expect description(tab).contains("This is a different language from Mine")
  expect description(tab).contains("This replaces the table for Mine")
  expect description(newcomer) == ""
}

test "whatever an offer says beyond its length is heard at its button, even as that changes" {
  sources: List<Text> = [Preset.sprout.text, source_of(:c, false), source_of(:sharp, false)]
  tab = open_with(sources[each(0..sources.size)])
  if each(false, true) { tab.press("1") }
  tab.visit(link_for(source_of(:c, each(false, true))))
  tab.press("tab")
  for from_another_tab in sources {
    expect tab.is_focused("Start the questions")
    expect description(tab) == tab.texts(css(".card p:not(#offer)")).join(" ")
    tab.store(:local, "table", json.quote(from_another_tab))
  }
}
