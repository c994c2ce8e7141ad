import codec
import sha256
import ../story/events { Event, day_of }
import ../story/remarks
import ./helpers

fn text_after(sitting: Sitting) -> Text {
  draft = of(sitting.file)
  draft.text_at(draft.stretches.first_where(it => it.sitting == sitting)?.end else panic("missing"))
}

test "June's draft reads as it should after each sitting" {
  opening = "June,\n\nAbout your faucet. "
  expect text_after(:june_2)
    == opening
      + "It is old, and you could do better.\n\nI have loved your pie for twenty-nine years."
  expect text_after(:june_4)
    == opening
      + "It is old and not worth the trouble. "
      + "Get a man from Dayton. I am too busy to keep coming by."
}

// Follows a file's scripts a key at a time, with no History, and notes each page and its sitting.
fn type_out(file: DraftFile) -> List<(Sitting, Text)> {
  var page = "", pages = List<(Sitting, Text)>()
  for sitting in Sitting.all.filter(it => it.file == file) {
    var left = copy page, right = ""
    for step in scripts.steps(sitting) {
      (first, last) = match step {
        :write(words) => {
          for char in words.chars {
            left.push_char(char)
            pages.push((sitting, left + right))
          }

          continue
        }
        :move_after(words) => ("", words)
        :erase(words) => (words, words)
        :erase_span(from, to) => (from, to)
      }

      whole = left + right
      caret = whole.cut_text(last).0.size + last.size
      left = whole[..caret]
      right = whole[caret..]
      if first.is_empty() { continue }
      while left != whole.cut_text(first).0 {
        left.truncate(left.first_chars(left.char_count() - 1).size)
        pages.push((sitting, left + right))
      }
    }

    page = left + right
  }

  pages
}

test "every moment of every draft is what a plain typist gets from her scripts" {
  file = DraftFile.all[each(0..DraftFile.all.size)]
  typed = type_out(file)
  expect helpers.every_version(file) == [""] + typed.map(it => it.1)
  expect List.filled_by(typed.size, i => of(file).sitting_at(i + 1)) == typed.map(it => it.0)
}

fn transcript() -> Text {
  var text = ""
  for stretch in all.flat_map(draft => draft.stretches) {
    sitting = stretch.sitting
    text.add(
      "== {sitting.name}, on {sitting.date()}, to key {stretch.end}\n{text_after(sitting)}\n"
    )
  }

  text
}

const recorded: [u8] = embed "drafts_transcript.txt"

// A save holds the number of a keystroke, so a change to a script changes what old saves have sent.
// The five drafts that can be sent are final. If kiddo.txt changes, so must drafts_transcript.txt.
test "each sitting has the date, the keys and the words that saved games rely on" {
  expect transcript().lines() == recorded.utf8_lossy().lines()
}

// The transcript has only each sitting's end, and a save can hold any moment in between.
test "every version that can be sent is still what saved games take it to be" {
  digests = DraftFile.all.filter(file => file.recipient is not none).map(file => {
    codec.hex(sha256.sha256(helpers.every_version(file).join("|"))[..4])
  })

  expect digests == ["304abe72", "91132dfa", "bcebb60d", "0f287853", "5fe8161f"]
}

test "a sitting owns its last key, and the next key is the next sitting's" {
  draft = of(:june)
  end = draft.stretches[0].end
  expect [0, end, end + 1].map(moment => draft.sitting_at(moment)) == [:june_1, :june_1, :june_2]
}

test "she never finished a letter" (file: DraftFile) {
  draft = of(file)
  expect draft.history.last_page().last() is some('a'..='z')
}

const months = [
  "January", "February", "March", "April", "May", "June", "July", "August", "September", "October",
  "November", "December",
]

// Finds each date such as "March 12" in some prose.
fn dates_in(text: Str) -> List<Text> {
  words = text.replace("\n", " ").split(' ').list()
  var found = List<Text>()
  for i in 1..words.size {
    day = words[i].trim_end_chars(ascii_set(".,")).to_int() else continue
    if months.has(words[i - 1]) { found.push("{words[i - 1]} {day}") }
  }

  found
}

expect dates_in(text_after(:teo_1)) == ["January 15"]

test "a date in a draft is on the calendar, and has passed unless it's the boat trip" {
  for sitting in Sitting.all {
    known = Event.all.filter(event => event.date() <= sitting.date() or event == :boat_trip)
    for date in dates_in(text_after(sitting)) { expect known.any(event => day_of(event) == date) }
  }
}

test "a date in her remarks is on the calendar" {
  for date in Event.all.flat_map(event => dates_in(remarks.about(event))) {
    expect Event.all.any(event => day_of(event) == date)
  }
}
