// What the player has done. This is all that's saved, and everything else is worked out from it.
// This file has the save and its replay, and each part has one thing that the player can do to it.
import json { Json }
import ../story/events { Event }
import ../story/exhibits { Exhibit }
import ../story/insights { turning_points }
import ../story/neighbors { Neighbor }
import ../story/sittings { Sitting }
import ./documents { Document }
import ./drafts
import ./letters { Letter }
import ./mailbox
import ./town { Reading, Town, VisitRefusal, has_read }

part progress/guessing, progress/sending, progress/visiting, progress/taking_back, progress/doors

// A letter's text isn't saved, so a save that's been tampered with can't put words in her mouth.
pub data Posting is Json { to: Neighbor, moment: Int, round: Int = 0 }

// A visit comes after the first so many postings, and before the rest.
data Visit is Json { exhibit: Exhibit, after_postings: Int, round: Int = 0 }

// A question can stay open in one tab while another moves on, so each question notes a count that
// tells whether the thing that it asks about is still there. It takes two counts:
// - `round` goes up whenever anything is taken back, whether one thing or the whole week. Each
//   posting and visit keeps the round that it was made in, so "Take this back…" can tell it from
//   the same thing done again. `week` wouldn't do, since that can happen within one week.
// - `week` goes up only on choosing again. Opening the doors and choosing again name the week that
//   they mean. `round` wouldn't do, since the doors should still open if another tab has only taken
//   back a letter.
pub type Progress {
  explained: List<Sitting> = [],
  sent: List<Posting> = [],
  visits: List<Visit> = [],
  pub readonly is_memorial_held: Bool = false,
  round: Int = 0,
  pub readonly week: Int = 0,
}
  // The player shows only records that they have found.
  // allow(slow-guard): a game has five visits at most.
  claim every visit in @visits {
    is_found(visit.exhibit.reader, visit.exhibit.record, @explained)
  }
  // No visit waits on a letter that has yet to be sent.
  claim every visit in @visits { visit.after_postings <= @sent.size }
  // The doors shut again only on a new week, and no week has the number of an earlier one.
  claim every method {
    if old @is_memorial_held and not @is_memorial_held {
      @week > old @week
    } else {
      @week == old @week
    }
  }

pub Progress is Json

pub fn Progress.new() -> Progress { Progress {} }

// What counts is the first posting to a neighbor of a version that existed.
spec fn moment_sent(to: Neighbor, sent: [Posting]) -> Int? {
  last = sent.last() else return none
  if moment_sent(to, sent[..sent.size - 1]) is some(earlier) { return earlier }
  if last.to != to or not (0 <= last.moment <= drafts.of(to.file()).last_moment()) { return none }
  last.moment
}

// Explaining a change of mind finds its cause, for the neighbor whose draft it changed.
fn is_found(neighbor: Neighbor, record: Event, explained: [Sitting]) -> Bool {
  explained.any(it => it.cause == record and it.file.recipient == neighbor)
}

spec fn has_only_found_visits(town: Town, explained: [Sitting]) -> Bool {
  every reading in town.readings {
    if reading.brought_by is :player and reading.document is :record(event) {
      is_found(reading.reader, event, explained)
    }
  }
}

pub fn Progress.town(self) -> Town {
  claim every to: Neighbor { result.letter_to(to)?.moment == moment_sent(to, @sent) }
  claim has_only_found_visits(result, @explained)

  var town = Town()
  for done, posting in @sent {
    invariant every to: Neighbor { town.letter_to(to)?.moment == moment_sent(to, @sent[..done]) }
    invariant has_only_found_visits(town, @explained)

    if Letter.of(posting.to, posting.moment) is some(letter) { town.deliver(letter) }
    for visit in @visits {
      if visit.after_postings == done + 1 { town.visit(visit.exhibit) }
    }
  }

  town
}

// Opening the doors skips any days that are left.
pub fn Progress.day(self) -> Int {
  if @is_memorial_held { events.visiting_days } else { @town().day() }
}
