// What a neighbor writes back depends on what they have read by then.
import test_tabs { BrowserTab, css, open_tab }
import ./player { send_keystroke, send_sittings, send_words, text_of, warmth }
import ./story/manners

with test_tabs

test "June doesn't take her pie's praise for her own" {
  tab = open_tab("/")
  send_words(tab, :june, "loved your pie")
  expect text_of(tab, ".message blockquote")
    == "I put the old washer back every time | I have loved your pie"
}

test "Teo stops hunting for his bad joint once he has read that it was hers" {
  tab = open_tab("/")
  is_cleared = each(false, true)
  if is_cleared { send_words(tab, :walt, "Go and show Teo") }
  send_words(tab, :teo, "You made a bad joint")
  expect text_of(tab, ".message > p").contains("i still go through all eight") == not is_cleared
}

test "Teo answers her confession to him, though he had seen it in Mrs. Pym's letter" {
  tab = open_tab("/")
  send_words(tab, :pym, "was mine. Do")
  send_words(tab, :teo, "was mine.")
  expect text_of(tab, "#message-2 header :is(h3, p)") == "Teo Barragan | Re: Dot's letter"
  expect text_of(tab, "#message-2 blockquote") == "The joint that let go was mine"
  expect not text_of(tab, "#message-2 > p").contains(manners.on_nothing_new(:teo))
}

fn teo_on_the_two_letters(tab: BrowserTab) -> List<Text> {
  opening = "so i get the nice one and the lady with the lawyer gets that one. "
  tab.texts(css(".message > p")).filter_map(it => it.strip_prefix(opening))
}

const knowing_the_lie = "at least i know which is the lie. it was hers, she says so herself"

test "Teo knows which is the lie if he has read the confession in an earlier letter" {
  tab = open_tab("/")
  send_sittings(tab, [(:pym, "Jan 29"), (:walt, "Jun 26"), (:teo, "Jul 23")])
  expect teo_on_the_two_letters(tab) == [knowing_the_lie] and warmth(tab, :teo) == 2
}

test "Teo knows which is the lie if the confession comes in the same letter" {
  tab = open_tab("/")
  send_sittings(tab, [(:teo, "Jul 23")])
  send_keystroke(tab, :pym, 222)
  expect teo_on_the_two_letters(tab) == [knowing_the_lie] and warmth(tab, :teo) == 1
}

test "with no confession, Teo still asks which is the lie" {
  tab = open_tab("/")
  send_sittings(tab, [(:pym, "Jan 29"), (:teo, "Jul 23")])
  expect teo_on_the_two_letters(tab) == ["which was she lying in"] and warmth(tab, :teo) == -3
}
