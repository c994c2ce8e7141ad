// Previewing a version, and sending it.
import test_tabs { css, open_tab, wait }
import ./player { send_words, squeezed, text_of, wind_to_words }
import ./rules/drafts
import ./rules/history { Stroke }
import ./rules/letters { Letter }
import ./story/neighbors { Neighbor }

with test_tabs

test "the preview leaves out what she had just erased" {
  tab = open_tab("/")
  tab.click("Mar 27")
  tab.click("Previous edit")
  expect text_of(tab, ".paper del").contains("old washer")
  tab.click("Send this version…")
  expect text_of(tab, "dialog .paper")
    == "June, About your faucet. I have loved your pie for twenty-nine years."
  expect text_of(tab, "dialog .eyebrow") == "As it stood on Thursday, March 27"
}

test "a half-finished edit reads the same in the editor, the preview and the mail" {
  (to, stroke) = (Neighbor.all[each(0..5)], each(Stroke.typing, Stroke.erasing))
  edits = drafts.of(to.file()).history.edits
  change = edits.last_where(it => it.stroke == stroke) else panic("no such edit")
  letter = Letter.of(to, change.start + change.passage.size / 2) else panic("no such version")

  tab = open_tab("/")
  tab.click(to.file().file_name)
  tab.type("Wind the draft", "{letter.moment}")
  kept = tab.texts(css(".sheet .kept")).join("")
  expect kept.replace(" ", "") == squeezed(letter.text).replace(" ", "")

  tab.click("Send this version…")
  expect text_of(tab, "dialog .paper") == squeezed(letter.text)
  tab.click("Send it")
  tab.reload()
  tab.click("Open Mail")
  tab.click(css("#message-0 summary"))
  expect text_of(tab, "#message-0 h3") == to.full_name
  expect text_of(tab, "#message-0 .paper") == squeezed(letter.text)
}

test "a letter keeps her line breaks" {
  tab = open_tab("/")
  var heights = List<F64>()
  for words in ["June,", "June,\n\nAbout"] {
    wind_to_words(tab, :june, words)
    tab.click("Send this version…")
    heights.push(tab.bounding_box(css("dialog .paper")).height)
    tab.click("Keep looking")
  }

  expect (heights[1] / heights[0]).round() == 3.0
}

test "backing out of the preview sends nothing" {
  tab = open_tab("/")
  tab.click("Send this version…")
  if each(true, false) { tab.click("Keep looking") } else { tab.press("escape") }
  expect tab.count(css("dialog")) == 0 and tab.is_visible("Send this version…")
}

test "a version that's caught while playing is the one that's sent, and kept" {
  tab = open_tab("/")
  tab.click("Play")
  wait(1s)
  tab.click("Send this version…")
  wait(10s)
  tab.click("Send it")
  tab.reload()
  expect not tab.is_visible("Send this version…")
  tab.click("Show the version you sent")
  expect text_of(tab, ".sheet .paper") == "June, About your faucet."
}

test "two tabs can't both write to one neighbor" {
  (first, second) = (open_tab("/"), open_tab("/"))
  wind_to_words(second, :june, "Dayton")
  second.click("Send this version…")
  send_words(first, :june, "About")
  second.click("Send it")
  expect second.is_visible("That wasn't sent, because of something you did in another tab.")
  second.click("Show the version you sent")
  expect text_of(second, ".sheet .paper") == "June, About"
}

test "the first letter in README.md goes as it's shown there" {
  tab = open_tab("/")
  for step in ["Previous edit", "Send this version…", "Send it"] { tab.click(step) }
  expect text_of(tab, ".front h2, .message h3") == "Mail | June Albrecht"
  expect tab.texts(css(".message > :is(p, blockquote)")) == [
    "It came in the middle of breakfast, hon. I let a whole grill of eggs go.",
    "I put in a new washer",
    "I know she did. It hasn't dripped once. I can't tell you how I hate it.",
  ]

  for step in ["Take this back…", "Take it back"] { tab.click(step) }
  expect tab.is_visible("Send this version…")
}
