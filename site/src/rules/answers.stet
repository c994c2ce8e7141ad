// What a neighbor writes back after reading a letter.
import ../story/admissions { Admission }
import ../story/manners
import ../story/reactions { Reaction }
import ../story/replies
import ./letters
import ./town { Town, has_seen }

// Some of a neighbor's own words, under the passages that they answer.
pub data Paragraph { quotes: List<Admission> = [], words: Text }

// The reply to the reading at this position.
pub fn reply(town: Town, position: Size) -> List<Paragraph> {
  require position < town.readings.size

  // Nobody quotes a passage that they hadn't read by then.
  claim every paragraph in result {
    every passage in paragraph.quotes {
      has_seen(town.readings[..position + 1], town.readings[position].reader, passage)
    }
  }

  reading = town.readings[position]
  :letter(letter) = reading.document else return []
  (reader, text) = (reading.reader, letter.text)

  var all = List<Paragraph>()
  all.push(Paragraph { words: reading.shown?.scene() else manners.on_opening(reader) })
  for reaction in reading.reactions {
    all.push(Paragraph { quotes: reaction.needs, words: words_for(reaction, town, position) })
  }

  repeated = old_news(text, town, position)
  if not repeated.is_empty() {
    all.push(Paragraph { quotes: repeated, words: manners.on_old_news(reader) })
  } else if text.is_empty() {
    all.push(Paragraph { words: manners.on_a_blank_page(reader) })
  } else if reading.reactions.is_empty() {
    all.push(Paragraph { words: manners.on_nothing_new(reader) })
  }

  if reading.shown is none and letters.broken_ending(text) is some(last_words) {
    all.push(Paragraph { words: manners.on_breaking_off(reader, last_words) })
  }

  all
}

// Whether the reader is now coming, if the reading at this position changed that.
pub fn change_of_plan(town: Town, position: Size) -> Bool? {
  reader = town.readings[position].reader
  is_coming = town.as_of(position + 1).is_coming(reader)
  if is_coming == town.as_of(position).is_coming(reader) { none } else { is_coming }
}

fn words_for(reaction: Reaction, town: Town, position: Size) -> Text {
  match replies.in_hindsight(reaction) {
    some(wiser) if town.knew(reaction.reader, wiser.knowing, position + 1) => wiser.words
    else => replies.words(reaction)
  }
}

// The passages in someone's own letter that draw no reaction, because they had seen them elsewhere.
fn old_news(text: Str, town: Town, position: Size) -> List<Admission> {
  reading = town.readings[position]
  if reading.shown is not none { return [] }
  letters.admissions_in(text).filter(passage => {
    town.knew(reading.reader, passage, position)
      and not reading.reactions.any(reaction => reaction.needs.has(passage))
  })
}
