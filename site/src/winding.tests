// Winding and playing a draft.
import test_tabs { css, open_tab, wait }
import ./player { text_of, wind_to_words }

with test_tabs

test "a draft opens as she left it" {
  tab = open_tab("/")
  expect text_of(tab, ".stamp") == "Friday, September 26 · 4:40 pm"
  expect text_of(tab, ".paper ins") == "Your hand was very warm. What I have been meaning to"
  expect text_of(tab, ".paper mark") == "I put in a new washer"
  expect text_of(tab, ".sittings button") == "Feb 14 | Mar 27 | May 26 | Jun 18 | Sep 26"
}

test "the buttons step by a sitting, an edit or a key" {
  tab = open_tab("/")
  tab.click("Feb 14")
  expect text_of(tab, ".paper").ends_with("I have loved you for twenty-nine years.")
  tab.click("Next edit")
  expect text_of(tab, ".paper ins") == "r pie"
  expect text_of(tab, ".stamp") == "Thursday, March 27 · 9:14 pm"
  tab.click("Forward one key")
  tab.click("Forward one key")
  expect text_of(tab, ".paper del") == "l."
  tab.click("Previous edit")
  tab.click("Back one key")
  expect text_of(tab, ".paper ins") == "r pi" and text_of(tab, ".paper del") == ""
}

test "winding stops at both ends" {
  tab = open_tab("/")
  last = tab.value("Wind the draft")
  tab.click("Forward one key")
  tab.click("Next edit")
  expect tab.value("Wind the draft") == last and tab.attribute(css(".valve"), "x") == "100%"
  tab.type("Wind the draft", "0")
  tab.click("Back one key")
  tab.click("Previous edit")
  expect text_of(tab, ".paper") == "" and tab.attribute(css(".valve"), "x") == "0%"
}

test "each draft keeps its place, and has its own pipe" {
  tab = open_tab("/")
  wind_to_words(tab, :june, "About your")
  wind_to_words(tab, :rao, "Dear Dr")
  expect (tab.count(css("rect.typing")), tab.count(css("rect.erasing"))) == (12, 3)
  tab.click("june.txt")
  expect text_of(tab, ".paper") == "June, About your"
}

test "playing types from the start, and stops at the end" {
  tab = open_tab("/")
  as_she_left_it = text_of(tab, ".paper")
  tab.click("Watch her write to June")
  wait(1s)
  expect text_of(tab, ".paper") == "June, About your faucet."
  wait(1m)
  expect text_of(tab, ".paper") == as_she_left_it and tab.is_visible("Play")
}

test "playing gives way to the player" {
  tab = open_tab("/")
  tab.click("Play")
  wait(300ms)
  tab.click(each("Pause", "Next edit", "Mar 27", "teo.txt"))
  stopped = text_of(tab, ".paper")
  wait(5s)
  expect text_of(tab, ".paper") == stopped and tab.is_visible("Play")
}

test "the pipe draws each edit where it happened, and at its length" {
  tab = open_tab("/")

  // Of the 942 keys in June's draft, the first erasure is the 114 that follow the first 185.
  keys = ["x", "width"].map(name => {
    percent = tab.attribute(css("rect.erasing:nth-of-type(7)"), name) else panic("not drawn")
    ((percent.replace("%", "").to_float() else panic("not a number")) * 9.42).round()
  })

  expect keys == [185.0, 114.0]
}

test "closing Drafts stops the playing where it was" {
  tab = open_tab("/")
  tab.click("Play")
  wait(1s)
  (key, page) = (tab.value("Wind the draft"), text_of(tab, ".paper"))
  expect page == "June, About your faucet."
  tab.click("Close Drafts")
  wait(10s)
  tab.click("Open Drafts")
  expect tab.value("Wind the draft") == key and tab.is_visible("Play")
  wait(5s)
  expect tab.value("Wind the draft") == key and text_of(tab, ".paper") == page
}
