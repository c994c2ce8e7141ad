// Guessing what changed her mind.
part of progress

pub type Verdict = right | too_late | too_early | unrelated

pub fn Progress.is_unexplained(self, sitting: Sitting) -> Bool {
  turning_points.has(sitting) and not @explained.has(sitting)
}

pub fn Progress.explained_count(self) -> Int { turning_points.count(it => @explained.has(it)) }

// The player suggests that this event is what changed her mind.
pub fn Progress.guess(edit self, sitting: Sitting, event: Event) -> Verdict {
  // No guess, right or wrong, loses anything that the player has done.
  claim identical(self, Progress { ..old self, explained: @explained })
  claim every earlier in old @explained { @explained.has(earlier) }

  if event == sitting.cause {
    if @is_unexplained(sitting) { @explained.push(sitting) }
    return :right
  }

  days_before = sitting.date().day_number() - event.date().day_number()
  if days_before < 0 { :too_late } else if days_before > 7 { :too_early } else { :unrelated }
}

// The page tells the player to look in the week before a sitting.
claim every sitting: Sitting { 0 <= sitting.days_later <= 7 }
