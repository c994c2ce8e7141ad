// Who has read which letter or seen which record, on what day, and how they took it.
import ../story/admissions { Admission }
import ../story/events { Event, visiting_days }
import ../story/exhibits { Exhibit, Fact }
import ../story/habits { Habit, scruple_of }
import ../story/neighbors { Neighbor }
import ../story/reactions { Reaction, first_warmth }
import ../story/rewording { Reason, Rewording }
import ./documents { Document }
import ./letters { Letter }

// The player sends a letter or pays a visit. A neighbor shows something out of one of their habits.
pub type Bearer = player | neighbor(Habit)

// One person reading one document.
pub data Reading {
  reader: Neighbor,
  document: Document,
  brought_by: Bearer,
  day: Int,
  reactions: List<Reaction>,
}

pub fn Reading.is_visit(self) -> Bool { @brought_by is :player and @document is :record(_) }

pub type Town { pub readonly readings: List<Reading> }
  // Nobody reacts to a passage unless its very words are in a letter that they had read by then.
  claim every i, reading in @readings { is_grounded(reading, @readings[..i]) }
  // Each reaction does come, once, with the letter that brings the last passage that it needs.
  claim every i, reading in @readings { is_answered(reading, @readings[..i]) }
  // Nobody reads anything unless the player sent or took it to them, or it was shown by someone who
  // had already read it and had occasion to.
  claim every i, reading in @readings { has_source(reading, @readings[..i]) }
  // Only a visit moves the day on, and news travels on the day that it comes.
  claim every i, reading in @readings { is_on_time(reading, @readings[..i]) }
  // There's no visit after Friday, and there are never two in a day.
  claim every j, later in @readings {
    if later.is_visit() {
      later.day < 5 and every earlier in @readings[..j] {
        if earlier.is_visit() { earlier.day < later.day }
      }
    }
  }
  // Nobody hands over a letter with their own secret in it.
  claim every reading in @readings { not gives_away_a_secret(reading) }
  // No record travels but the two that Teo takes on.
  claim every reading in @readings { not is_stray_record(reading) }
  // Once Mrs. Pym knows that the joint was Dot's, she never passes on the blame without that.
  claim every i, reading in @readings { not is_slander(reading, @readings[..i]) }
  // Each neighbor has one letter, and nobody reads anything twice.
  claim every j, later in @readings {
    every earlier in @readings[..j] {
      if earlier.document == later.document {
        earlier.reader != later.reader
      } else {
        later.document.to() is none or earlier.document.to() != later.document.to()
      }
    }
  }

pub spec fn has_seen(readings: [Reading], reader: Neighbor, admission: Admission) -> Bool {
  any reading in readings {
    reading.reader == reader and reading.document.has_passage(admission)
  }
}

pub spec fn has_read(readings: [Reading], reader: Neighbor, document: Document) -> Bool {
  any reading in readings { reading.reader == reader and reading.document == document }
}

pub spec fn has_letter(readings: [Reading], neighbor: Neighbor) -> Bool {
  any reading in readings { reading.document.to() == neighbor }
}

pub spec fn has_learned(readings: [Reading], reader: Neighbor, fact: Fact) -> Bool {
  match fact {
    :passage(admission) => has_seen(readings, reader, admission)
    :record(event) => has_read(readings, reader, :record(event))
    :truth =>
      has_seen(readings, reader, :her_joint) or has_read(readings, reader, :record(:ceiling))
  }
}

pub spec fn has_both_halves(readings: [Reading], exhibit: Exhibit) -> Bool {
  has_read(readings, exhibit.reader, :record(exhibit.record))
    and if exhibit.only_with is some(fact) { has_learned(readings, exhibit.reader, fact) }
}

spec fn is_grounded(reading: Reading, earlier: [Reading]) -> Bool {
  every reaction in reading.reactions {
    reaction.reader == reading.reader and every admission in reaction.needs {
      reading.document.has_passage(admission) or has_seen(earlier, reading.reader, admission)
    }
  }
}

spec fn is_due(reaction: Reaction, readings: [Reading]) -> Bool {
  every admission in reaction.needs { has_seen(readings, reaction.reader, admission) }
}

spec fn is_answered(reading: Reading, earlier: [Reading]) -> Bool {
  every reaction: Reaction {
    reading.reactions.count_of(reaction)
      == if completes(reading, reaction, earlier) { 1 } else { 0 }
  }
}

spec fn completes(reading: Reading, reaction: Reaction, earlier: [Reading]) -> Bool {
  reaction.reader == reading.reader
    and not is_due(reaction, earlier)
    and every admission in reaction.needs {
      reading.document.has_passage(admission) or has_seen(earlier, reading.reader, admission)
    }
}

spec fn has_source(reading: Reading, earlier: [Reading]) -> Bool {
  if reading.is_visit() { return has_letter(earlier, reading.reader) }
  :neighbor(habit) = reading.brought_by else return reading.document.to() == reading.reader
  habit.to == reading.reader
    and is_occasion(habit, reading.document, earlier)
    and has_read(earlier, habit.from, reading.document)
}

spec fn is_on_time(reading: Reading, earlier: [Reading]) -> Bool {
  if reading.brought_by is :player {
    reading.day == earlier.count(it => it.is_visit())
  } else {
    earlier.last()?.day == reading.day
  }
}

spec fn is_occasion(habit: Habit, document: Document, readings: [Reading]) -> Bool {
  if (any secret in habit.secrets { document.has_passage(secret) }) { return false }
  if is_known_lie(document, habit.from, readings) { return false }
  match habit.occasion {
    :on_reading(admission) => document.has_passage(admission)
    :on_seeing(event) => document == :record(event)
    :comparing => document.to() == habit.from and has_letter(readings, habit.to)
  }
}

spec fn is_known_lie(document: Document, reader: Neighbor, readings: [Reading]) -> Bool {
  scruple = scruple_of(reader) else return false
  document.has_passage(scruple.lie)
    and not document.has_passage(scruple.confession)
    and has_learned(readings, reader, scruple.knowing)
}

// Whether this reader has shown the document to everyone that they have occasion to.
spec fn is_passed_on(reading: Reading, readings: [Reading]) -> Bool {
  every habit: Habit {
    if habit.from == reading.reader and is_occasion(habit, reading.document, readings) {
      has_read(readings, habit.to, reading.document)
    }
  }
}

// What each of them couldn't bear to have another see. This takes nothing from the habits' lists of
// secrets, so a slip there, or a new habit, can't change it.
spec fn gives_away_a_secret(reading: Reading) -> Bool {
  :neighbor(habit) = reading.brought_by else return false
  shown = reading.document
  match (habit.from, reading.reader) {
    (:june, :teo) => shown.has_passage(:loved) or shown.has_passage(:boat)
    (:walt, :pym) => shown.has_passage(:took_money) or shown.has_passage(:paid_debt)
    (:pym, :walt) => shown.has_passage(:listened)
    else => false
  }
}

// These two also take nothing from the story's tables, so they cover any habit that's ever added.
spec fn is_stray_record(reading: Reading) -> Bool {
  :neighbor(habit) = reading.brought_by else return false
  :record(event) = reading.document else return false
  (habit.from, reading.reader, event) is not (:teo, :pym, :ceiling) | (:teo, :walt, :dry_tank)
}

spec fn is_slander(reading: Reading, earlier: [Reading]) -> Bool {
  :neighbor(habit) = reading.brought_by else return false
  habit.from == :pym
    and (has_seen(earlier, :pym, :her_joint) or has_read(earlier, :pym, :record(:ceiling)))
    and reading.document.has_passage(:boy_to_blame)
    and not reading.document.has_passage(:her_joint)
}

pub fn Town.new() -> Town { Town { readings: [] } }

// The town as it was after its first so many readings.
pub fn Town.as_of(self, count: Size) -> Town {
  require count <= @readings.size
  claim result.readings == @readings[..count]

  Town { readings: @readings[..count] }
}

// Each visit ends a day.
pub fn Town.day(self) -> Int { @readings.count(it => it.is_visit()) }

pub fn Town.letter_to(self, neighbor: Neighbor) -> Letter? {
  claim if result is some(letter) {
    letter.to == neighbor and any reading in @readings { reading.document == :letter(letter) }
  }

  claim every reading in @readings {
    if reading.document.to() == neighbor { result == reading.document.as_letter() }
  }

  @readings.first_where(reading => reading.document.to() == neighbor)?.document.as_letter()
}

pub fn Town.knows(self, reader: Neighbor, admission: Admission) -> Bool {
  claim result == has_seen(@readings, reader, admission)

  @readings.any(reading => reading.reader == reader and reading.document.says(admission))
}

fn Town.has_reached(self, reader: Neighbor, document: Document) -> Bool {
  claim result == has_read(@readings, reader, document)

  @readings.any(reading => reading.reader == reader and reading.document == document)
}

// Those of these records that their readers have yet to see, from the player or from anybody else.
pub fn Town.unseen(self, exhibits: [Exhibit]) -> List<Exhibit> {
  claim result == exhibits.filter(it => not has_read(@readings, it.reader, :record(it.record)))

  exhibits.filter(it => not @has_reached(it.reader, :record(it.record)))
}

pub fn Town.is_aware(self, reader: Neighbor, fact: Fact) -> Bool {
  claim result == has_learned(@readings, reader, fact)

  match fact {
    :passage(admission) => @knows(reader, admission)
    :record(event) => @has_reached(reader, :record(event))
    :truth => @has_reached(reader, :record(:ceiling)) or @knows(reader, :her_joint)
  }
}

spec fn is_reason(
  reason: Reason,
  author: Neighbor,
  mentioned: Exhibit?,
  readings: [Reading],
) -> Bool {
  match reason {
    :knowing(fact) => has_learned(readings, author, fact)
    :mentioning(exhibits) => any it in exhibits { mentioned == it }
  }
}

// The usual words, unless their author knows better, or would go back on them with the record
// that's mentioned next.
pub fn Town.wording(
  self,
  author: Neighbor,
  usual: Str,
  rewordings: [Rewording],
  mentioned: Exhibit? = none,
) -> Text {
  claim if (any it in rewordings { is_reason(it.reason, author, mentioned, @readings) }) {
    any it in rewordings {
      is_reason(it.reason, author, mentioned, @readings) and result == it.words
    }
  } else {
    result == usual
  }

  rewordings.first_where(it => @has_reason(it.reason, author, mentioned))?.words else usual
}

fn Town.has_reason(self, reason: Reason, author: Neighbor, mentioned: Exhibit?) -> Bool {
  match reason {
    :knowing(fact) => @is_aware(author, fact)
    :mentioning(exhibits) => mentioned is some(exhibit) and exhibits.has(exhibit)
  }
}

// Reactions and exhibits are all that can move someone to come, or to stay away.
pub fn Town.reactions_of(self, reader: Neighbor) -> List<Reaction> {
  claim every reaction in result { reaction.reader == reader and is_due(reaction, @readings) }

  // What was known at one reading is still known.
  prove every reading in @readings {
    every reaction in reading.reactions {
      reaction.reader == reading.reader and is_due(reaction, @readings)
    }
  }

  @readings.filter(reading => reading.reader == reader).flat_map(reading => reading.reactions)
}

pub fn Town.exhibits_moving(self, reader: Neighbor) -> List<Exhibit> {
  // Each counts once, whichever half came first.
  claim every exhibit: Exhibit {
    result.has(exhibit)
      == (exhibit.reader == reader and exhibit.warmth != 0 and has_both_halves(@readings, exhibit))
  }

  claim every exhibit: Exhibit { result.count_of(exhibit) <= 1 }

  Exhibit.all.filter(exhibit => exhibit.reader == reader and @is_moved_by(exhibit))
}

fn Town.is_moved_by(self, exhibit: Exhibit) -> Bool {
  if exhibit.warmth == 0 or not @has_reached(exhibit.reader, :record(exhibit.record)) {
    return false
  }

  @is_aware(exhibit.reader, exhibit.only_with else return true)
}

pub fn Town.warmth(self, neighbor: Neighbor) -> Int {
  first_warmth(neighbor)
    + @reactions_of(neighbor).sum(reaction => reaction.warmth)
    + @exhibits_moving(neighbor).sum(exhibit => exhibit.warmth)
}

pub fn Town.is_coming(self, neighbor: Neighbor) -> Bool { @warmth(neighbor) > 0 }

// Delivers a letter, and lets the neighbors talk. Each of them gets one letter, so a second is
// ignored.
pub fn Town.deliver(edit self, letter: Letter) {
  claim if old @letter_to(letter.to) is none {
    @readings.size > old @readings.size
      and @readings[old @readings.size].document == :letter(letter)
  } else {
    identical(self, old self)
  }

  // It reaches the neighbor that it's addressed to, and nobody else's letter changes.
  claim @letter_to(letter.to) == (old @letter_to(letter.to) else letter)
  claim every other: Neighbor {
    if other != letter.to { @letter_to(other) == (old self).letter_to(other) }
  }

  // The talk doesn't stop early.
  claim if old @letter_to(letter.to) is none {
    every reading in @readings { is_passed_on(reading, @readings) }
  }

  // What has been read can't be unread, and a letter takes no time.
  claim @readings[..old @readings.size] == old @readings
  claim every reading in @readings[old @readings.size..] { not reading.is_visit() }
  claim @day() == old @day()

  if @letter_to(letter.to) is not none { return }
  @readings.push(@reading_of(:letter(letter), letter.to, :player, @day()))
  @talk()
}

// Why a visit can't be made.
pub type VisitRefusal = already_seen | too_late | no_letter

pub fn Town.visit_refusal(self, visit: Exhibit) -> VisitRefusal? {
  claim (result is none)
    == (has_letter(@readings, visit.reader)
      and not has_read(@readings, visit.reader, :record(visit.record))
      and @day() < 5)

  if @has_reached(visit.reader, :record(visit.record)) { return :already_seen }
  if @day() >= visiting_days { return :too_late }
  if @letter_to(visit.reader) is none { return :no_letter }
  none
}

// Shows a neighbor a record, and lets them talk. A visit that can't be made is ignored.
pub fn Town.visit(edit self, exhibit: Exhibit) {
  claim if old @visit_refusal(exhibit) is none {
    has_read(@readings, exhibit.reader, :record(exhibit.record))
      and every reading in @readings { is_passed_on(reading, @readings) }
  } else {
    identical(self, old self)
  }

  // It ends the day.
  claim if old @visit_refusal(exhibit) is none { @day() == old @day() + 1 }

  // It takes nothing back, changes nobody's letter, and is the only visit that's added.
  claim @readings[..old @readings.size] == old @readings
  claim every to: Neighbor { @letter_to(to) == (old self).letter_to(to) }
  claim every reading in @readings[old @readings.size..] {
    if reading.is_visit() {
      reading.reader == exhibit.reader and reading.document == :record(exhibit.record)
    }
  }

  if @visit_refusal(exhibit) is not none { return }
  seeing = @reading_of(:record(exhibit.record), exhibit.reader, :player, @day())

  // This visit is today's, and all the others were on earlier days.
  prove seeing.is_visit() and is_on_time(seeing, @readings)
  prove seeing.day == @day() and seeing.day < 5
  proof visits_are_past(self)
  @readings.push(seeing)

  // Adding it changes nothing that came before any reading.
  prove every i in 0..@readings.size { @readings[..i] == (old @readings)[..i] }
  @talk()
}

proof fn visits_are_past(town: Town) {
  claim every reading in town.readings {
    if reading.is_visit() { reading.day < town.day() }
  }
}

// The neighbors show each other what they have, until there's nothing left to show.
fn Town.talk(edit self) {
  claim every reading in @readings { is_passed_on(reading, @readings) }
  claim @readings.size >= old @readings.size and @readings[..old @readings.size] == old @readings
  claim every i in old @readings.size..@readings.size { @readings[i].brought_by is :neighbor(_) }

  // Showing a document takes no time, and never makes a new one.
  claim @day() == old @day()
  claim every to: Neighbor { @letter_to(to) == (old self).letter_to(to) }

  while @next_showing() is some(reading) {
    invariant @readings.size >= old @readings.size
      and @readings[..old @readings.size] == old @readings
    invariant every i in old @readings.size..@readings.size {
      @readings[i].brought_by is :neighbor(_)
    }

    invariant @day() == old @day()
    invariant every later in @readings {
      any earlier in old @readings { earlier.document == later.document }
    }

    @readings.push(reading)
  }
}

fn Town.next_showing(self) -> Reading? {
  claim if result is some(next) { is_grounded(next, @readings) and has_source(next, @readings) }
  claim if result is some(next) { is_answered(next, @readings) }
  claim if result is some(next) { not has_read(@readings, next.reader, next.document) }
  claim if result is some(next) {
    next.brought_by is :neighbor(_) and is_on_time(next, @readings)
  }

  claim if result is none {
    every reading in @readings { is_passed_on(reading, @readings) }
  }

  for reading in @readings {
    for habit in Habit.all {
      if habit.from == reading.reader and @would_show(habit, reading.document) {
        today = @readings[@readings.size - 1].day
        return @reading_of(reading.document, habit.to, :neighbor(habit), today)
      }
    }
  }

  none
}

fn Town.would_show(self, habit: Habit, document: Document) -> Bool {
  claim result
    == (not has_read(@readings, habit.to, document) and is_occasion(habit, document, @readings))

  if @has_reached(habit.to, document) { return false }
  if habit.secrets.any(secret => document.says(secret)) { return false }
  if scruple_of(habit.from) is some(scruple)
      and document.says(scruple.lie)
      and not document.says(scruple.confession)
      and @is_aware(habit.from, scruple.knowing) {
    return false
  }

  match habit.occasion {
    :on_reading(admission) => document.says(admission)
    :on_seeing(event) => document == :record(event)
    :comparing => document.to() == habit.from and @letter_to(habit.to) is not none
  }
}

fn Town.reading_of(
  self,
  document: Document,
  reader: Neighbor,
  brought_by: Bearer,
  day: Int,
) -> Reading {
  claim is_grounded(result, @readings) and is_answered(result, @readings)

  reactions = Reaction.all.filter(reaction => @provokes(document, reader, reaction))
  prove every reaction: Reaction { Reaction.all.count_of(reaction) == 1 }

  Reading { reader, document, brought_by, day, reactions }
}

// Whether this document gives the reader the last of the passages that a reaction needs.
fn Town.provokes(self, document: Document, reader: Neighbor, reaction: Reaction) -> Bool {
  reaction.reader == reader
    and reaction.needs.all(it => @knows(reader, it) or document.says(it))
    and not reaction.needs.all(it => @knows(reader, it))
}
