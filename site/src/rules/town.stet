// Who has read which letter, and how they took it.
import ../story/admissions { Admission }
import ../story/neighbors { Neighbor }
import ../story/reactions { Reaction, first_warmth }
import ./letters { Letter }

// One person reading one letter. Each reading brings the player a message.
pub data Reading { reader: Neighbor, letter: Letter, reactions: List<Reaction> }

pub type Town { pub readonly readings: List<Reading> }
  // Nobody reacts to a passage unless its very words are in a letter that they had read by then.
  claim every i, reading in @readings { is_grounded(reading, @readings[..i]) }

pub spec fn has_seen(readings: [Reading], reader: Neighbor, admission: Admission) -> Bool {
  any reading in readings {
    reading.reader == reader and reading.letter.text.contains(admission.words)
  }
}

spec fn is_grounded(reading: Reading, earlier: [Reading]) -> Bool {
  every reaction in reading.reactions {
    reaction.reader == reading.reader and every admission in reaction.needs {
      reading.letter.text.contains(admission.words) or has_seen(earlier, reading.reader, admission)
    }
  }
}

pub fn Town.new() -> Town { Town { readings: [] } }

pub fn Town.letter_to(self, neighbor: Neighbor) -> Letter? {
  @readings.first_where(reading => reading.letter.to == neighbor)?.letter
}

pub fn Town.knows(self, reader: Neighbor, admission: Admission) -> Bool {
  claim if result { has_seen(@readings, reader, admission) }

  @readings.any(
    reading => reading.reader == reader and letters.says(reading.letter.text, admission)
  )
}

pub fn Town.reactions_of(self, reader: Neighbor) -> List<Reaction> {
  @readings.filter(reading => reading.reader == reader).flat_map(reading => reading.reactions)
}

pub fn Town.warmth(self, neighbor: Neighbor) -> Int {
  first_warmth(neighbor) + @reactions_of(neighbor).sum(reaction => reaction.warmth)
}

pub fn Town.is_coming(self, neighbor: Neighbor) -> Bool { @warmth(neighbor) > 0 }

// Each neighbor gets one letter, so a second is ignored.
pub fn Town.deliver(edit self, letter: Letter) {
  if @letter_to(letter.to) is not none { return }
  @add_reading(letter.to, letter)
}

fn Town.add_reading(edit self, reader: Neighbor, letter: Letter) {
  reactions = Reaction.all.filter(reaction => @provokes(letter, reader, reaction))
  @readings.push(Reading { reader, letter, reactions })
}

// Whether this letter gives the reader the last of the passages that a reaction needs.
fn Town.provokes(self, letter: Letter, reader: Neighbor, reaction: Reaction) -> Bool {
  reaction.reader == reader
    and reaction.needs.all(it => @knows(reader, it) or letters.says(letter.text, it))
    and not reaction.needs.all(it => @knows(reader, it))
}
