import ../story/neighbors { Neighbor }
import ./drafts
import ./letters { Letter }
import ./town { Town }

// The first moment at which a neighbor's draft had these words in it.
pub fn moment_with(neighbor: Neighbor, words: Str) -> Int {
  draft = drafts.of(neighbor.file())
  for moment in 0..=draft.last_moment() {
    if draft.text_at(moment).contains(words) { return moment }
  }

  panic("the draft never had these words")
}

// Sends each neighbor the first version that has the given words.
pub fn town_after(sent: [(Neighbor, Str)]) -> Town {
  var town = Town()
  for (to, words) in sent {
    town.deliver(Letter.of(to, moment_with(to, words)) else panic("no such version"))
  }

  town
}
