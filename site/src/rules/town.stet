// Who has read which letter, and how they took it.
import ../story/admissions { Admission }
import ../story/habits { Habit, scruple_of }
import ../story/neighbors { Neighbor }
import ../story/reactions { Reaction, first_warmth }
import ./letters { Letter, has_passage }

// One person reading one letter. `shown` says who showed it to them, if it didn't come by mail.
pub data Reading { reader: Neighbor, letter: Letter, shown: Habit?, reactions: List<Reaction> }

pub type Town { pub readonly readings: List<Reading> }
  // Nobody reacts to a passage unless its very words are in a letter that they had read by then.
  claim every i, reading in @readings { is_grounded(reading, @readings[..i]) }
  // Each reaction does come, once, with the letter that brings the last passage that it needs.
  claim every i, reading in @readings { is_answered(reading, @readings[..i]) }
  // Nobody reads a letter unless it was sent to them, or shown by someone who had already read it
  // and had occasion to.
  claim every i, reading in @readings { has_source(reading, @readings[..i]) }
  // Nobody hands over a letter with their own secret in it.
  claim every reading in @readings { not gives_away_a_secret(reading) }
  // Once Mrs. Pym has read that the joint was Dot's, she never passes on the blame without that.
  claim every i, reading in @readings { not is_slander(reading, @readings[..i]) }
  // Each neighbor has one letter, and nobody reads it twice.
  claim every j, later in @readings {
    every earlier in @readings[..j] {
      if earlier.letter.to == later.letter.to {
        earlier.letter == later.letter and earlier.reader != later.reader
      }
    }
  }

pub spec fn has_seen(readings: [Reading], reader: Neighbor, admission: Admission) -> Bool {
  any reading in readings {
    reading.reader == reader and has_passage(reading.letter.text, admission)
  }
}

spec fn is_grounded(reading: Reading, earlier: [Reading]) -> Bool {
  every reaction in reading.reactions {
    reaction.reader == reading.reader and every admission in reaction.needs {
      has_passage(reading.letter.text, admission) or has_seen(earlier, reading.reader, admission)
    }
  }
}

spec fn is_due(reaction: Reaction, readings: [Reading]) -> Bool {
  every admission in reaction.needs { has_seen(readings, reaction.reader, admission) }
}

spec fn is_answered(reading: Reading, earlier: [Reading]) -> Bool {
  every reaction: Reaction {
    reading.reactions.count_of(reaction)
      == if completes(reading, reaction, earlier) { 1 } else { 0 }
  }
}

spec fn completes(reading: Reading, reaction: Reaction, earlier: [Reading]) -> Bool {
  reaction.reader == reading.reader
    and not is_due(reaction, earlier)
    and every admission in reaction.needs {
      has_passage(reading.letter.text, admission) or has_seen(earlier, reading.reader, admission)
    }
}

spec fn has_source(reading: Reading, earlier: [Reading]) -> Bool {
  habit = reading.shown else return reading.letter.to == reading.reader
  habit.to == reading.reader
    and is_occasion(habit, reading.letter, earlier)
    and any other in earlier {
      other.reader == habit.from and other.letter == reading.letter
    }
}

spec fn is_occasion(habit: Habit, letter: Letter, readings: [Reading]) -> Bool {
  if (any secret in habit.secrets { has_passage(letter.text, secret) }) { return false }
  if is_known_lie(letter, habit.from, readings) { return false }
  match habit.occasion {
    :on_reading(admission) => has_passage(letter.text, admission)
    :comparing => {
      letter.to == habit.from and any reading in readings { reading.letter.to == habit.to }
    }
  }
}

spec fn is_known_lie(letter: Letter, reader: Neighbor, readings: [Reading]) -> Bool {
  scruple = scruple_of(reader) else return false
  has_passage(letter.text, scruple.lie)
    and not has_passage(letter.text, scruple.truth)
    and has_seen(readings, reader, scruple.truth)
}

// Whether this reader has shown the letter to everyone that they have occasion to.
spec fn is_passed_on(reading: Reading, readings: [Reading]) -> Bool {
  every habit: Habit {
    if habit.from == reading.reader and is_occasion(habit, reading.letter, readings) {
      any other in readings {
        other.reader == habit.to and other.letter.to == reading.letter.to
      }
    }
  }
}

// What each of them couldn't bear to have another see. This takes nothing from the habits' lists of
// secrets, so a slip there, or a new habit, can't change it.
spec fn gives_away_a_secret(reading: Reading) -> Bool {
  habit = reading.shown else return false
  text = reading.letter.text
  match (habit.from, reading.reader) {
    (:june, :teo) => has_passage(text, :loved) or has_passage(text, :boat)
    (:walt, :pym) => has_passage(text, :took_money) or has_passage(text, :paid_debt)
    (:pym, :walt) => has_passage(text, :listened)
    else => false
  }
}

// This too takes nothing from the story's tables, so it covers any habit that she's ever given.
spec fn is_slander(reading: Reading, earlier: [Reading]) -> Bool {
  habit = reading.shown else return false
  habit.from == :pym
    and has_seen(earlier, :pym, :her_joint)
    and has_passage(reading.letter.text, :boy_to_blame)
    and not has_passage(reading.letter.text, :her_joint)
}

pub fn Town.new() -> Town { Town { readings: [] } }

pub fn Town.letter_to(self, neighbor: Neighbor) -> Letter? {
  claim if result is some(letter) {
    letter.to == neighbor and any reading in @readings { reading.letter == letter }
  }

  claim every reading in @readings {
    if reading.letter.to == neighbor { result == reading.letter }
  }

  @readings.first_where(reading => reading.letter.to == neighbor)?.letter
}

pub fn Town.knows(self, reader: Neighbor, admission: Admission) -> Bool {
  claim result == has_seen(@readings, reader, admission)

  @knew(reader, admission, @readings.size)
}

// Whether a passage had reached the reader within the town's first so many readings.
pub fn Town.knew(self, reader: Neighbor, admission: Admission, count: Size) -> Bool {
  require count <= @readings.size
  claim result == has_seen(@readings[..count], reader, admission)

  @readings[..count].any(
    reading => reading.reader == reader and letters.says(reading.letter.text, admission)
  )
}

// The town as it was after its first so many readings.
pub fn Town.as_of(self, count: Size) -> Town {
  require count <= @readings.size
  claim result.readings == @readings[..count]

  Town { readings: @readings[..count] }
}

// These are all that can move someone to come, or to stay away.
pub fn Town.reactions_of(self, reader: Neighbor) -> List<Reaction> {
  claim every reaction in result { reaction.reader == reader and is_due(reaction, @readings) }

  @readings.filter(reading => reading.reader == reader).flat_map(reading => reading.reactions)
}

pub fn Town.warmth(self, neighbor: Neighbor) -> Int {
  first_warmth(neighbor) + @reactions_of(neighbor).sum(reaction => reaction.warmth)
}

pub fn Town.is_coming(self, neighbor: Neighbor) -> Bool { @warmth(neighbor) > 0 }

// Delivers a letter, and lets the neighbors talk until there's nothing left to show. Each of them
// gets one letter, so a second is ignored.
pub fn Town.deliver(edit self, letter: Letter) {
  claim if old @letter_to(letter.to) is none {
    @readings.size > old @readings.size and @readings[old @readings.size].letter == letter
  } else {
    identical(self, old self)
  }

  // It reaches the neighbor that it's addressed to, and nobody else's letter changes.
  claim @letter_to(letter.to) == (old @letter_to(letter.to) else letter)
  claim every other: Neighbor {
    if other != letter.to { @letter_to(other) == (old self).letter_to(other) }
  }

  // The talk doesn't stop early.
  claim if old @letter_to(letter.to) is none {
    every reading in @readings { is_passed_on(reading, @readings) }
  }

  // What has been read can't be unread.
  claim @readings[..old @readings.size] == old @readings

  if @letter_to(letter.to) is not none { return }
  @readings.push(@reading_of(letter, letter.to, none))
  while @next_showing() is some(reading) {
    // Showing a letter never makes a new one.
    invariant every later in @readings {
      later.letter == letter or any earlier in old @readings { earlier.letter == later.letter }
    }

    @readings.push(reading)
  }
}

fn Town.next_showing(self) -> Reading? {
  claim if result is some(next) { is_grounded(next, @readings) and has_source(next, @readings) }
  claim if result is some(next) { is_answered(next, @readings) }
  claim if result is some(next) {
    every other in @readings {
      other.reader != next.reader or other.letter.to != next.letter.to
    }
  }

  claim if result is none {
    every reading in @readings { is_passed_on(reading, @readings) }
  }

  for reading in @readings {
    for habit in Habit.all {
      if habit.from == reading.reader and @would_show(habit, reading.letter) {
        return @reading_of(reading.letter, habit.to, habit)
      }
    }
  }

  none
}

fn Town.would_show(self, habit: Habit, letter: Letter) -> Bool {
  spec is_new = every reading in @readings {
    reading.reader != habit.to or reading.letter.to != letter.to
  }

  claim result == (is_new and is_occasion(habit, letter, @readings))

  if @readings.any(reading => reading.reader == habit.to and reading.letter.to == letter.to) {
    return false
  }

  if habit.secrets.any(secret => letters.says(letter.text, secret)) { return false }
  if scruple_of(habit.from) is some(scruple)
      and letters.says(letter.text, scruple.lie)
      and not letters.says(letter.text, scruple.truth)
      and @knows(habit.from, scruple.truth) {
    return false
  }

  match habit.occasion {
    :on_reading(admission) => letters.says(letter.text, admission)
    :comparing => letter.to == habit.from and @letter_to(habit.to) is not none
  }
}

fn Town.reading_of(self, letter: Letter, reader: Neighbor, shown: Habit?) -> Reading {
  claim is_grounded(result, @readings) and is_answered(result, @readings)

  reactions = Reaction.all.filter(reaction => @provokes(letter, reader, reaction))
  Reading { reader, letter, shown, reactions }
}

// Whether this letter gives the reader the last of the passages that a reaction needs.
fn Town.provokes(self, letter: Letter, reader: Neighbor, reaction: Reaction) -> Bool {
  reaction.reader == reader
    and reaction.needs.all(it => @knows(reader, it) or letters.says(letter.text, it))
    and not reaction.needs.all(it => @knows(reader, it))
}
