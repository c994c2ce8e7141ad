// Guessing what changed her mind.
import test_tabs { css, open_tab }
import ./player { text_of }

with test_tabs

test "the right invoice explains a change of mind, and that's remembered" {
  tab = open_tab("/")
  tab.click("Mar 27")
  tab.click("Check the dates")
  tab.click("Read invoice 4109")
  tab.click(css(".window-invoices .guess button"))
  expect text_of(tab, ".insight .eyebrow") == "Mar 25 · Ferry Diner: Kitchen faucet"
  expect text_of(tab, ".insight").contains("lost her nerve")
  expect tab.count(css(".guess")) == 0
  tab.reload()
  expect text_of(tab, ".explained") == "1 of 19 changes of mind explained"
  expect text_of(tab, ".unexplained") == "May 26 | Jun 18 | Sep 26"
}

test "a wrong guess is told why, until the question changes" {
  tab = open_tab("/")
  tab.click("Jun 18")
  tab.click("Check the dates")
  tab.click(css("#day-10 .guess button"))
  tab.click(css("#day-24 .guess button"))
  expect tab.texts(css(".guess p")) == [
    "Too long before. Dot never stewed for more than a week.",
    "It can't. This hadn't happened yet.",
  ]
  tab.click("May 26")
  tab.click(css("#day-26 .guess button"))
  expect text_of(tab, ".guess p") == "The date fits, but the story doesn't. Read what she changed."
  tab.click("mrs_pym.txt")
  tab.click("May 21")
  expect text_of(tab, ".guess p") == ""
  expect text_of(tab, ".explained") == "0 of 19 changes of mind explained"
}

test "starting a draft needs no explaining" {
  tab = open_tab("/")
  tab.click("Check the dates")
  tab.click("Feb 14")
  expect tab.count(css(".question, .insight, .guess")) == 0
}

test "a record from just a week before fits the date, and one from earlier or later doesn't" {
  tab = open_tab("/")
  for step in ["mrs_pym.txt", "Mar 19", "Check the dates"] { tab.click(step) }
  for (day, verdict) in [
    (10, "Too long before. Dot never stewed for more than a week."),
    (12, "The date fits, but the story doesn't. Read what she changed."),
    (25, "It can't. This hadn't happened yet."),
  ] {
    tab.click(css("#day-{day} button"))
    tab.click(css(".window-invoices .guess button"))
    expect text_of(tab, ".guess p") == verdict
    tab.click("Open Calendar")
  }

  expect text_of(tab, ".explained") == "0 of 19 changes of mind explained"
  tab.click(css("#day-18 .guess button"))
  expect text_of(tab, ".explained") == "1 of 19 changes of mind explained"
}
