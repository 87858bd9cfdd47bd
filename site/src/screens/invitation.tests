import test_tabs { css, open_tab, wait }
import ../helpers { asked, open_with, text_of }

with test_tabs

// The part of a designer's link that follows the site's address.
fn link_to(source: Str) -> Text {
  designer = open_tab("/?screen=table", browser: "designer")
  designer.type(css("#table-text"), source)
  designer.click("Save table")
  designer.click("Copy the link for learners")
  "/#{(designer.copied() else "").cut('#').1 else ""}"
}

const tiny = "language: C# & co\nprefix: größe #\npostfix: percent %"

test "a link takes a learner to the designer's questions, without showing the table" {
  tab = open_tab(link_to(tiny), browser: "learner")
  expect text_of(tab, "h1") == "Try the operators of C# & co"
  expect text_of(tab, "#offer").starts_with("It takes 1 short question,")
  expect not tab.screen().contains("percent") and not tab.is_visible("Keep my table")
  tab.click("Start the questions")
  expect asked(tab) == "größe y percent" and text_of(tab, ".in-code") == "In code: # y %"
  expect tab.address() == "/?screen=questions"
}

test "a link doesn't replace someone's own table unless they agree" {
  tab = open_with("language: Mine\nleft: plus")
  tab.visit(link_to(tiny))
  expect text_of(tab, ".alert").starts_with("This replaces the table for Mine")
  wait(24h * 365)
  tab.click("Keep my table")
  expect tab.is_visible("In use: Mine")
}

test "a damaged link says so" {
  link = link_to(tiny)
  tab = open_tab(link[..link.size - 4])
  expect text_of(tab, "h1") == "That link is damaged"
  tab.click("Go on without it")
  expect text_of(tab, "h2") == "Question 1 of 35"
}
