import ../story/events { Event, day_of }
import ../story/remarks

fn text_after(sitting: Sitting) -> Text {
  draft = of(sitting.file)
  draft.text_at(draft.stretches.first_where(it => it.sitting == sitting)?.end else panic("missing"))
}

test "June's draft reads as it should after each sitting" {
  opening = "June,\n\nAbout your faucet. "
  expect text_after(:june_2)
    == opening
      + "It is old, and you could do better.\n\nI have loved your pie for twenty-nine years."
  expect text_after(:june_4)
    == opening
      + "It is old and not worth the trouble. "
      + "Get a man from Dayton. I am too busy to keep coming by."
}

test "a sitting owns its last key, and the next key is the next sitting's" {
  draft = of(:june)
  end = draft.stretches[0].end
  expect [0, end, end + 1].map(moment => draft.sitting_at(moment)) == [:june_1, :june_1, :june_2]
}

test "she never finished a letter" (file: DraftFile) {
  draft = of(file)
  expect draft.history.last_page().last() is some('a'..='z')
}

const months = [
  "January", "February", "March", "April", "May", "June", "July", "August", "September", "October",
  "November", "December",
]

// Finds each date such as "March 12" in some prose.
fn dates_in(text: Str) -> List<Text> {
  words = text.replace("\n", " ").split(' ').list()
  var found = List<Text>()
  for i in 1..words.size {
    day = words[i].trim_end_chars(ascii_set(".,")).to_int() else continue
    if months.has(words[i - 1]) { found.push("{words[i - 1]} {day}") }
  }

  found
}

expect dates_in(text_after(:teo_1)) == ["January 15"]

test "a date in a draft is on the calendar, and has passed unless it's the boat trip" {
  for sitting in Sitting.all {
    known = Event.all.filter(event => event.date() <= sitting.date() or event == :boat_trip)
    for date in dates_in(text_after(sitting)) { expect known.any(event => day_of(event) == date) }
  }
}

test "a date in her remarks is on the calendar" {
  for date in Event.all.flat_map(event => dates_in(remarks.about(event))) {
    expect Event.all.any(event => day_of(event) == date)
  }
}
