// What a neighbor writes back after reading a letter or a record.
import ../story/admissions { Admission }
import ../story/events { Event }
import ../story/exhibits { Exhibit }
import ../story/impressions
import ../story/manners
import ../story/neighbors { Neighbor }
import ../story/replies
import ./letters
import ./town { Reading, Town, has_read, has_seen }

// Some of a neighbor's own words, under the passages that they answer. They may answer a record
// too.
pub data Paragraph { quotes: List<Admission> = [], record: Event? = none, words: Text }

spec fn is_informed(paragraph: Paragraph, author: Neighbor, readings: [Reading]) -> Bool {
  (every passage in paragraph.quotes { has_seen(readings, author, passage) })
    and if paragraph.record is some(event) { has_read(readings, author, :record(event)) }
}

// The reply to the reading at this position.
pub fn reply(town: Town, position: Size) -> List<Paragraph> {
  require position < town.readings.size

  // Nobody quotes a passage that they hadn't read by then, or answers a record that they hadn't
  // seen.
  claim every paragraph in result {
    is_informed(paragraph, town.readings[position].reader, town.readings[..position + 1])
  }

  latest_reply(town.as_of(position + 1))
}

// Whatever is read afterward, a message stays as it was, word for word.
pub proof fn mail_is_never_rewritten(earlier: Town, later: Town, position: Size) {
  require position < earlier.readings.size <= later.readings.size
  require later.readings[..earlier.readings.size] == earlier.readings
  claim reply(later, position) == reply(earlier, position)
  claim change_of_plan(later, position) == change_of_plan(earlier, position)

  prove identical(later.as_of(position + 1), earlier.as_of(position + 1))
}

fn latest_reply(town: Town) -> List<Paragraph> {
  require not town.readings.is_empty()
  claim every paragraph in result {
    is_informed(paragraph, town.readings[town.readings.size - 1].reader, town.readings)
  }

  position = town.readings.size - 1
  (reading, before) = (town.readings[position], town.as_of(position))
  reader = reading.reader

  var all = List<Paragraph>()
  if not reading.is_visit() { all.push(Paragraph { words: opening(reading) }) }

  for reaction in reading.reactions {
    invariant every paragraph in all { is_informed(paragraph, reader, town.readings) }

    words = town.wording(reader, replies.words(reaction), replies.rewordings(reaction))
    all.push(Paragraph { quotes: reaction.needs, words })
  }

  joined = joinings(reader, before, town)
  match reading.document {
    :record(event) => all + [impression(event, reader, town)] + joined
    :letter(letter) => all + joined + closing(letter.text, reading, before)
  }
}

// Whether the reader is now coming, if the reading at this position changed that.
pub fn change_of_plan(town: Town, position: Size) -> Bool? {
  reader = town.readings[position].reader
  is_coming = town.as_of(position + 1).is_coming(reader)
  if is_coming == town.as_of(position).is_coming(reader) { none } else { is_coming }
}

// How the document came into the reader's hands.
fn opening(reading: Reading) -> Text {
  match reading.brought_by {
    :player => manners.on_opening(reading.reader)
    :neighbor(habit) => habit.scene()
  }
}

fn impression(record: Event, reader: Neighbor, town: Town) -> Paragraph {
  exhibit = Exhibit.all.first_where(it => it.reader == reader and it.record == record)
    else panic("each record that can reach someone has an exhibit")
  words = town.wording(reader, impressions.words(exhibit), impressions.rewordings(exhibit))
  Paragraph { record, words }
}

// A paragraph for each exhibit whose second half has just reached the reader.
fn joinings(reader: Neighbor, before: Town, now: Town) -> List<Paragraph> {
  claim every paragraph in result { is_informed(paragraph, reader, now.readings) }

  counted = before.exhibits_moving(reader)
  var all = List<Paragraph>()
  for exhibit in now.exhibits_moving(reader) {
    if counted.has(exhibit) { continue }
    words = impressions.on_joining(exhibit) else continue
    quotes: List<Admission> = if exhibit.only_with is some(:passage(it)) { [it] } else { [] }
    all.push(Paragraph { quotes, record: exhibit.record, words })
  }

  all
}

// What's left to say about a letter as a whole.
fn closing(text: Str, reading: Reading, before: Town) -> List<Paragraph> {
  reader = reading.reader
  var all = List<Paragraph>()
  repeated = old_news(text, reading, before)
  if not repeated.is_empty() {
    all.push(Paragraph { quotes: repeated, words: manners.on_old_news(reader) })
  } else if text.is_empty() {
    all.push(Paragraph { words: manners.on_a_blank_page(reader) })
  } else if reading.reactions.is_empty() {
    all.push(Paragraph { words: manners.on_nothing_new(reader) })
  }

  if reading.brought_by is :player and letters.broken_ending(text) is some(last_words) {
    all.push(Paragraph { words: manners.on_breaking_off(reader, last_words) })
  }

  all
}

// The passages in someone's own letter that draw no reaction, because they had seen them elsewhere.
fn old_news(text: Str, reading: Reading, before: Town) -> List<Admission> {
  if reading.brought_by is :neighbor(_) { return [] }
  letters.admissions_in(text).filter(passage => {
    before.knows(reading.reader, passage)
      and not reading.reactions.any(reaction => reaction.needs.has(passage))
  })
}
