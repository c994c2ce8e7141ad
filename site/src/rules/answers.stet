// What a neighbor writes back after reading a letter.
import ../story/admissions { Admission }
import ../story/manners
import ../story/reactions { Reaction }
import ../story/replies
import ./letters
import ./town { Town }

// Some of a neighbor's own words, under the passages that they answer.
pub data Paragraph { quotes: List<Admission> = [], words: Text }

// The reply to the reading at this position.
pub fn reply(town: Town, position: Size) -> List<Paragraph> {
  reading = town.readings[position]
  (reader, text) = (reading.reader, reading.letter.text)

  var all = List<Paragraph>()
  all.push(Paragraph { words: reading.shown?.scene() else manners.on_opening(reader) })
  for reaction in reading.reactions {
    all.push(Paragraph { quotes: reaction.needs, words: words_for(reaction, town, position) })
  }

  if text.is_empty() {
    all.push(Paragraph { words: manners.on_a_blank_page(reader) })
  } else if reading.reactions.is_empty() {
    all.push(Paragraph { words: manners.on_nothing_new(reader) })
  }

  if reading.shown is none and letters.broken_ending(text) is some(last_words) {
    all.push(Paragraph { words: manners.on_breaking_off(reader, last_words) })
  }

  all
}

fn words_for(reaction: Reaction, town: Town, position: Size) -> Text {
  match replies.in_hindsight(reaction) {
    some(wiser) if town.knew(reaction.reader, wiser.knowing, position + 1) => wiser.words
    else => replies.words(reaction)
  }
}
