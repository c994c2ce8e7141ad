// What the player has done. This is all that's saved, and everything else is worked out from it.
import json { Json }
import ../story/events { Event }
import ../story/exhibits { Exhibit }
import ../story/insights { turning_points }
import ../story/neighbors { Neighbor }
import ../story/sittings { Sitting }
import ./documents { Document }
import ./drafts
import ./letters { Letter }
import ./mailbox
import ./town { Obstacle, Reading, Town, has_read }

// A letter's text isn't saved, so a save that's been tampered with can't put words in her mouth.
pub data Posting is Json { to: Neighbor, moment: Int, round: Int = 0 }

// A visit comes after the first so many postings, and before the rest.
data Visit is Json { exhibit: Exhibit, after_postings: Int, round: Int = 0 }

pub type Progress {
  explained: List<Sitting> = [],
  sent: List<Posting> = [],
  visits: List<Visit> = [],
  pub readonly is_memorial_held: Bool = false,
  // A new round begins whenever anything is taken back. Each posting and visit notes its own, so
  // that a tab that's still asking about one can't mistake it for the same thing done again.
  round: Int = 0,
  // How often the player has chosen again. Whatever ends or wipes a week says which one it means,
  // since a question can stay open in one tab while another moves on.
  pub readonly week: Int = 0,
}
  // The player shows only records that they have found.
  // allow(slow-guard): a game has five visits at most.
  claim every visit in @visits {
    is_found(visit.exhibit.reader, visit.exhibit.record, @explained)
  }
  // No visit waits on a letter that has yet to be sent.
  claim every visit in @visits { visit.after_postings <= @sent.size }
  // The doors shut again only on a new week, and no week has the number of an earlier one.
  claim every method {
    if old @is_memorial_held and not @is_memorial_held {
      @week > old @week
    } else {
      @week == old @week
    }
  }

pub Progress is Json

pub fn Progress.new() -> Progress { Progress {} }

// What counts is the first posting to a neighbor of a version that existed.
spec fn moment_sent(to: Neighbor, sent: [Posting]) -> Int? {
  last = sent.last() else return none
  if moment_sent(to, sent[..sent.size - 1]) is some(earlier) { return earlier }
  if last.to != to or not (0 <= last.moment <= drafts.of(to.file()).last_moment()) { return none }
  last.moment
}

// Explaining a change of mind finds its cause, for the neighbor whose draft it changed.
fn is_found(neighbor: Neighbor, record: Event, explained: [Sitting]) -> Bool {
  explained.any(it => it.cause == record and it.file.recipient == neighbor)
}

spec fn has_only_found_visits(town: Town, explained: [Sitting]) -> Bool {
  every reading in town.readings {
    if reading.shown is none and reading.document is :record(event) {
      is_found(reading.reader, event, explained)
    }
  }
}

pub fn Progress.town(self) -> Town {
  claim every to: Neighbor { result.letter_to(to)?.moment == moment_sent(to, @sent) }
  claim has_only_found_visits(result, @explained)

  var town = Town()
  for done, posting in @sent {
    invariant every to: Neighbor { town.letter_to(to)?.moment == moment_sent(to, @sent[..done]) }
    invariant has_only_found_visits(town, @explained)

    if Letter.of(posting.to, posting.moment) is some(letter) { town.deliver(letter) }
    for visit in @visits {
      if visit.after_postings == done + 1 { town.visit(visit.exhibit) }
    }
  }

  town
}

// Opening the doors skips any days that are left.
pub fn Progress.day(self) -> Int {
  if @is_memorial_held { events.visiting_days } else { @town().day() }
}

pub fn Progress.can_send(self, to: Neighbor) -> Bool {
  // Explaining her changes of mind has no part in it.
  claim result == (not @is_memorial_held and moment_sent(to, @sent) is none)

  not @is_memorial_held and @town().letter_to(to) is none
}

// Returns false if it's too late, as when another tab has written to the same neighbor.
pub fn Progress.send(edit self, letter: Letter) -> Bool {
  claim result == old @can_send(letter.to)
  claim identical(self, Progress { ..old self, sent: @sent })
  claim if result {
    @sent == old @sent + [Posting { to: letter.to, moment: letter.moment, round: @round }]
  } else {
    identical(self, old self)
  }

  // The moment that was chosen is the one that the town gets, and nobody else's changes.
  claim if result { moment_sent(letter.to, @sent) == letter.moment }
  claim every other: Neighbor {
    if other != letter.to { moment_sent(other, @sent) == moment_sent(other, old @sent) }
  }

  if not @can_send(letter.to) { return false }
  @sent.push(Posting { to: letter.to, moment: letter.moment, round: @round })
  true
}

pub fn Progress.has_found(self, exhibit: Exhibit) -> Bool {
  is_found(exhibit.reader, exhibit.record, @explained)
}

pub fn Progress.obstacle_to(self, visit: Exhibit) -> Obstacle? {
  obstacle = @town().obstacle_to(visit)
  if @is_memorial_held and obstacle != :already_seen { :too_late } else { obstacle }
}

// Returns false if the visit can't be made, as when another tab has used the last day.
pub fn Progress.visit(edit self, exhibit: Exhibit) -> Bool {
  claim result == (old @has_found(exhibit) and old @obstacle_to(exhibit) is none)
  claim if old @is_memorial_held { not result }
  claim identical(self, Progress { ..old self, visits: @visits })
  claim if result {
    @visits == old @visits + [Visit { exhibit, after_postings: @sent.size, round: @round }]
  } else {
    identical(self, old self)
  }

  if not @has_found(exhibit) or @obstacle_to(exhibit) is not none { return false }
  @visits.push(Visit { exhibit, after_postings: @sent.size, round: @round })
  true
}

// Returns false if that week has gone, as when another tab has chosen again.
pub fn Progress.hold_memorial(edit self, week: Int) -> Bool {
  claim result == (week == old @week)
  claim if result {
    identical(self, Progress { ..old self, is_memorial_held: true })
  } else {
    identical(self, old self)
  }

  if week != @week { return false }
  @is_memorial_held = true
  true
}

// Returns false if that week has already gone.
pub fn Progress.take_back_week(edit self, week: Int) -> Bool {
  claim result == (week == old @week and old @is_memorial_held)
  claim if result {
    identical(self, Progress { explained: old @explained, round: old @round + 1, week: week + 1 })
  } else {
    identical(self, old self)
  }

  // A week that's still being played is never wiped.
  claim if not old @is_memorial_held { identical(self, old self) }

  if week != @week or not @is_memorial_held { return false }
  @sent.clear()
  @visits.clear()
  @is_memorial_held = false
  @round += 1
  @week += 1
  true
}

// One of the player's own letters or visits.
pub data Errand { reader: Neighbor, document: Document, round: Int }

// This is none for something that a neighbor showed.
pub fn Progress.errand_behind(self, reading: Reading) -> Errand? {
  if reading.shown is not none { return none }
  (reader, document) = (reading.reader, reading.document)
  round = match document {
    :letter(letter) => @sent.first_where(it => it.is_of(letter))?.round
    :record(event) => @visits.first_where(it => it.shows(reader, event))?.round
  }

  Errand { reader, document, round: try round }
}

fn Posting.is_of(self, letter: Letter) -> Bool { @to == letter.to and @moment == letter.moment }

fn Visit.shows(self, reader: Neighbor, record: Event) -> Bool {
  @exhibit.reader == reader and @exhibit.record == record
}

// Why an errand can't be taken back. `needed` has the first later letter or visit whose mail would
// change. There always is one, unless the save has been edited by hand.
pub type Hindrance = gone | doors_open | needed(by: Reading?)

// The mail has lost this errand's batch, and every other message is as it was, on its day.
spec fn lacks_only(errand: Errand, before: Town, after: Town) -> Bool {
  mail = mailbox.messages(before)
  (start, end) = mailbox.batch_of(errand.reader, errand.document, mail) else return false
  mailbox.is_batch(start, end, errand.reader, errand.document, before.readings)
    and mailbox.messages(after) == mail[..start] + mail[end..]
}

// The player has lost no other letter or visit.
spec fn keeps_the_others(errand: Errand, before: Town, after: Town) -> Bool {
  every reading in before.readings {
    is_other = reading.reader != errand.reader or reading.document != errand.document
    if reading.shown is none and is_other { after.readings.has(reading) }
  }
}

// The reader has forgotten it, and a visit has given back its day.
spec fn is_undone(errand: Errand, before: Town, after: Town) -> Bool {
  not has_read(after.readings, errand.reader, errand.document)
    and after.day() == before.day() - if errand.document is :record(_) { 1 } else { 0 }
}

// The town is always worked out from the save, so an errand can go only if the rest of the week
// comes out the same without it. Otherwise someone would be left answering what they had never
// read, or their mail would be rewritten or redated.
pub fn Progress.hindrance_to(self, errand: Errand) -> Hindrance? {
  claim if result is none {
    not @is_memorial_held
      and @without(errand) is some(rest)
      and lacks_only(errand, @town(), rest.town())
      and keeps_the_others(errand, @town(), rest.town())
      and is_undone(errand, @town(), rest.town())
  }

  rest = @without(errand) else return :gone
  if @is_memorial_held { return :doors_open }
  (before, after) = (@town(), rest.town())
  (mail, left) = (mailbox.messages(before), mailbox.messages(after))
  (start, end) = mailbox.batch_of(errand.reader, errand.document, mail) else return :gone
  kept = mail[..start] + mail[end..]
  if left != kept { return :needed(mailbox.first_upset(kept, left)) }

  proof only_the_errand_goes(errand, before, after, start, end)
  none
}

proof fn only_the_errand_goes(errand: Errand, before: Town, after: Town, start: Int, end: Int) {
  require mailbox.is_batch(start, end, errand.reader, errand.document, before.readings)
  require after.readings == before.readings[..start] + before.readings[end..]
  claim keeps_the_others(errand, before, after)
  claim is_undone(errand, before, after)

  // The day is the number of visits, and only the first reading of a batch can be one.
  all = before.readings
  prove all[start + 1..end].count(it => it.is_visit()) == 0
  prove after.day()
    == all[..start].count(it => it.is_visit()) + all[end..].count(it => it.is_visit())
  prove before.day()
    == all[..start].count(it => it.is_visit())
      + all[start..end].count(it => it.is_visit())
      + all[end..].count(it => it.is_visit())
}

// Returns what stood in the way, if nothing was taken back.
pub fn Progress.take_back(edit self, errand: Errand) -> Hindrance? {
  claim result == old @hindrance_to(errand)
  claim if old @is_memorial_held { result is not none }
  claim if result is none { @round == old @round + 1 }
  claim if result is none {
    lacks_only(errand, old @town(), @town()) and is_undone(errand, old @town(), @town())
  } else {
    identical(self, old self)
  }

  // It never costs the player another letter, visit or explanation.
  claim keeps_the_others(errand, old @town(), @town())
  claim @explained == old @explained and @is_memorial_held == old @is_memorial_held

  if @hindrance_to(errand) is some(hindrance) { return hindrance }
  self = @without(errand) else panic("an errand that's gone has a hindrance")
  @round += 1
  none
}

// The save as it would be had this errand never been run, or none if it doesn't have it.
fn Progress.without(self, errand: Errand) -> Progress? {
  match errand.document {
    :letter(letter) => {
      at = try @sent.find_where(it => it.is_of(letter) and it.round == errand.round)
      visits = @visits.map(it => {
        if it.after_postings > at {
          Visit { ..it, after_postings: it.after_postings - 1 }
        } else {
          it
        }
      })

      Progress { ..copy self, sent: @sent[..at] + @sent[at + 1..], visits }
    }
    :record(event) => {
      at = try @visits.find_where(it => it.shows(errand.reader, event) and it.round == errand.round)
      Progress { ..copy self, visits: @visits[..at] + @visits[at + 1..] }
    }
  }
}

pub type Verdict = right | too_late | too_early | unrelated

pub fn Progress.is_unexplained(self, sitting: Sitting) -> Bool {
  turning_points.has(sitting) and not @explained.has(sitting)
}

pub fn Progress.explained_count(self) -> Int { turning_points.count(it => @explained.has(it)) }

// The player suggests that this event is what changed her mind.
pub fn Progress.guess(edit self, sitting: Sitting, event: Event) -> Verdict {
  // No guess, right or wrong, loses anything that the player has done.
  claim identical(self, Progress { ..old self, explained: @explained })
  claim every earlier in old @explained { @explained.has(earlier) }

  if event == sitting.cause {
    if @is_unexplained(sitting) { @explained.push(sitting) }
    return :right
  }

  days_before = sitting.date().day_number() - event.date().day_number()
  if days_before < 0 { :too_late } else if days_before > 7 { :too_early } else { :unrelated }
}

// The page tells the player to look in the week before a sitting.
claim every sitting: Sitting { 0 <= sitting.days_later <= 7 }
