// How Mail lays out the replies.
import test_tabs { css, open_tab }
import ./player { send_words, squeezed, text_of }
import ./rules/helpers
import ./story/manners
import ./story/neighbors { Neighbor }
import ./story/replies

with test_tabs

test "a reply quotes what was sent, and encloses the letter" {
  tab = open_tab("/")
  tab.click("Open Mail")
  expect text_of(tab, ".no-mail").starts_with("No mail yet.")
  send_words(tab, :june, "Get a man from Dayton. I am too")
  expect text_of(tab, ".message h3") == "June Albrecht"
  expect text_of(tab, ".message blockquote") == "Get a man from Dayton"
  paragraphs = tab.texts(css(".message > p"))
  expect paragraphs[1].starts_with("Dayton. All those years")
  expect paragraphs[2] == "And then it stops. “Dayton. I am too” what, Dot?"
  tab.click("The letter that June read")
  expect text_of(tab, ".message .paper")
    == "June, About your faucet. It is old and not worth the trouble. Get a man from Dayton. I am too"
}

test "a blank page and a bare greeting each get an answer" {
  tab = open_tab("/")
  send_words(tab, :teo, "")
  send_words(tab, :rao, "Dear Dr.")
  expect tab.is_visible("it's blank. so, same as all year")
  expect tab.is_visible("It sounds like her. It doesn't change my findings.")
  expect tab.count(css(".message blockquote")) == 0
  expect text_of(tab, ".news button") == "Dr. Rao"
}

test "whoever is shown a letter says whose it was, and who showed it" {
  tab = open_tab("/")
  send_words(tab, :walt, "Go and show Teo")
  expect text_of(tab, ".message h3") == "Walt Brandvold | Teo Barragan | Adelaide Pym"
  expect text_of(tab, ".news button") == "Walt | Teo | Mrs. Pym"
  expect text_of(tab, ".message .eyebrow")
    == "Re: Dot's letter | Walt's letter, shown by Walt | Walt's letter, shown by Teo"
}

// These go round the town a good deal, and each ends with a whole sentence.
const gossip: List<(Neighbor, Str)> = [
  (:june, "for once."), (:teo, "van is yours."), (:pym, "buy that piano."),
  (:walt, "this letter."), (:rao, "where I go."),
]

test "each message has just its reader's reactions, and encloses the letter that they read" {
  tab = open_tab("/")
  for (to, words) in gossip { send_words(tab, to, words) }
  readings = helpers.play(gossip.map(((to, words)) => helpers.send_words(to, words))).readings
  expect tab.count(css(".message")) == 11 and readings.size == 11
  for i, reading in readings {
    reader = reading.reader
    opening = match reading.brought_by {
      :player => Text(manners.on_opening(reader))
      :neighbor(habit) => habit.scene()
    }

    var answers = reading.reactions.map(it => replies.words(it))
    if answers.is_empty() { answers.push(manners.on_nothing_new(reader)) }
    quoted = reading.reactions.flat_map(it => it.needs).map(it => it.words)

    expect text_of(tab, "#message-{i} h3") == reader.full_name
    expect tab.texts(css("#message-{i} > p")) == ([opening] + answers).map(it => squeezed(it))
    expect text_of(tab, "#message-{i} blockquote") == quoted.join(" | ")
    tab.click(css("#message-{i} summary"))
    expect text_of(tab, "#message-{i} .paper") == squeezed(helpers.letter_in(reading).text)
  }
}

test "a message says so just when it changed whether its writer is coming" {
  tab = open_tab("/")
  send_words(tab, :june, "Dayton")
  send_words(tab, :walt, "Go and show Teo")
  expect List.filled_by(4, i => text_of(tab, "#message-{i} .plan")) == [
    "June is no longer coming to the memorial.",
    "Walt is coming to the memorial.",
    "Teo is coming to the memorial.",
    "",
  ]
}

test "when someone writes twice, Latest says what each message is about" {
  tab = open_tab("/")
  send_words(tab, :walt, "cribbage")
  send_words(tab, :pym, "hear you play")
  expect text_of(tab, ".news button") == "Mrs. Pym, on mrs_pym.txt | Mrs. Pym, on walt.txt"
}
