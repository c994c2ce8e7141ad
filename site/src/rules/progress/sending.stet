// Sending a letter.
part of progress

pub fn Progress.can_send(self, to: Neighbor) -> Bool {
  // Explaining her changes of mind has no part in it.
  claim result == (not @is_memorial_held and moment_sent(to, @sent) is none)

  not @is_memorial_held and @town().letter_to(to) is none
}

// Returns false if it's too late, as when another tab has written to the same neighbor.
pub fn Progress.send(edit self, letter: Letter) -> Bool {
  claim result == old @can_send(letter.to)
  claim identical(self, Progress { ..old self, sent: @sent })
  claim if result {
    @sent == old @sent + [Posting { to: letter.to, moment: letter.moment, round: @round }]
  } else {
    identical(self, old self)
  }

  // The moment that was chosen is the one that the town gets, and nobody else's changes.
  claim if result { moment_sent(letter.to, @sent) == letter.moment }
  claim every other: Neighbor {
    if other != letter.to { moment_sent(other, @sent) == moment_sent(other, old @sent) }
  }

  if not @can_send(letter.to) { return false }
  @sent.push(Posting { to: letter.to, moment: letter.moment, round: @round })
  true
}
