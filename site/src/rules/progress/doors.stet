// Ending the week by opening the memorial's doors, and beginning another by choosing again.
part of progress

// Returns false if that week has gone, as when another tab has chosen again.
pub fn Progress.hold_memorial(edit self, week: Int) -> Bool {
  claim result == (week == old @week)
  claim if result {
    identical(self, Progress { ..old self, is_memorial_held: true })
  } else {
    identical(self, old self)
  }

  if week != @week { return false }
  @is_memorial_held = true
  true
}

// Returns false if that week has already gone.
pub fn Progress.choose_again(edit self, week: Int) -> Bool {
  claim result == (week == old @week and old @is_memorial_held)
  claim if result {
    identical(self, Progress { explained: old @explained, round: old @round + 1, week: week + 1 })
  } else {
    identical(self, old self)
  }

  // A week that's still being played is never wiped.
  claim if not old @is_memorial_held { identical(self, old self) }

  if week != @week or not @is_memorial_held { return false }
  @sent.clear()
  @visits.clear()
  @is_memorial_held = false
  @round += 1
  @week += 1
  true
}
