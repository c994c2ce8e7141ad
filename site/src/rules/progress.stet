// What the player has done. This is all that's saved, and everything else is worked out from it.
import json { Json }
import ../story/events { Event }
import ../story/insights { turning_points }
import ../story/neighbors { Neighbor }
import ../story/sittings { Sitting }
import ./drafts
import ./letters { Letter }
import ./town { Town }

// A letter's text isn't saved, so a save that's been tampered with can't put words in her mouth.
pub data Posting is Json { to: Neighbor, moment: Int }

pub type Progress {
  explained: List<Sitting> = [],
  sent: List<Posting> = [],
  pub readonly is_memorial_held: Bool = false,
}

pub Progress is Json

pub fn Progress.new() -> Progress { Progress {} }

// What counts is the first posting to a neighbor of a version that existed.
spec fn moment_sent(to: Neighbor, sent: [Posting]) -> Int? {
  last = sent.last() else return none
  if moment_sent(to, sent[..sent.size - 1]) is some(earlier) { return earlier }
  if last.to != to or not (0 <= last.moment <= drafts.of(to.file()).last_moment()) { return none }
  last.moment
}

pub fn Progress.town(self) -> Town {
  claim every to: Neighbor { result.letter_to(to)?.moment == moment_sent(to, @sent) }

  var town = Town()
  for done, posting in @sent {
    invariant every to: Neighbor { town.letter_to(to)?.moment == moment_sent(to, @sent[..done]) }

    town.deliver(Letter.of(posting.to, posting.moment) else continue)
  }

  town
}

pub fn Progress.can_send(self, to: Neighbor) -> Bool {
  // Explaining her changes of mind has no part in it.
  claim result == (not @is_memorial_held and moment_sent(to, @sent) is none)

  not @is_memorial_held and @town().letter_to(to) is none
}

// Returns false if it's too late, as when another tab has written to the same neighbor.
pub fn Progress.send(edit self, letter: Letter) -> Bool {
  claim result == old @can_send(letter.to)
  claim identical(self, Progress { ..old self, sent: @sent })
  claim if result {
    @sent == old @sent + [Posting { to: letter.to, moment: letter.moment }]
  } else {
    identical(self, old self)
  }

  // The moment that was chosen is the one that the town gets, and nobody else's changes.
  claim if result { moment_sent(letter.to, @sent) == letter.moment }
  claim every other: Neighbor {
    if other != letter.to { moment_sent(other, @sent) == moment_sent(other, old @sent) }
  }

  if not @can_send(letter.to) { return false }
  @sent.push(Posting { to: letter.to, moment: letter.moment })
  true
}

pub fn Progress.hold_memorial(edit self) {
  claim identical(self, Progress { ..old self, is_memorial_held: true })

  @is_memorial_held = true
}

pub fn Progress.take_back_letters(edit self) {
  claim identical(self, Progress { explained: old @explained })

  @sent.clear()
  @is_memorial_held = false
}

pub type Verdict = right | too_late | too_early | unrelated

pub fn Progress.is_unexplained(self, sitting: Sitting) -> Bool {
  turning_points.has(sitting) and not @explained.has(sitting)
}

pub fn Progress.explained_count(self) -> Int { turning_points.count(it => @explained.has(it)) }

// The player suggests that this event is what changed her mind.
pub fn Progress.guess(edit self, sitting: Sitting, event: Event) -> Verdict {
  // No guess, right or wrong, loses anything that the player has done.
  claim identical(self, Progress { ..old self, explained: @explained })
  claim every earlier in old @explained { @explained.has(earlier) }

  if event == sitting.cause {
    if @is_unexplained(sitting) { @explained.push(sitting) }
    return :right
  }

  days_before = sitting.date().day_number() - event.date().day_number()
  if days_before < 0 { :too_late } else if days_before > 7 { :too_early } else { :unrelated }
}

// The page tells the player to look in the week before a sitting.
claim every sitting: Sitting { 0 <= sitting.days_later <= 7 }
