// A letter is one version of a draft, addressed to the neighbor that it was written for.
import time { Date }
import ../story/admissions { Admission }
import ../story/neighbors { Neighbor }
import ./drafts

// No other file can make or change one, so every letter is her draft at that moment, character for
// character.
pub type Letter { pub readonly to: Neighbor, pub readonly moment: Int, pub readonly text: Text }
  claim @text.char_list() == drafts.of(@to.file()).history.replay(@moment)

// Any version that once existed can be sent, and no other.
pub fn Letter.of(to: Neighbor, moment: Int) -> Letter? {
  claim (result is not none) == (0 <= moment <= drafts.of(to.file()).last_moment())
  claim if result is some(letter) { letter.to == to and letter.moment == moment }

  draft = drafts.of(to.file())
  if not (0 <= moment <= draft.last_moment()) { return none }
  Letter { to, moment, text: draft.text_at(moment) }
}

pub fn Letter.date(self) -> Date { drafts.of(@to.file()).sitting_at(@moment).date() }

// The passage has to end where a word does, since loving your pie isn't loving you.
pub fn says(text: Str, admission: Admission) -> Bool {
  claim if result { text.contains(admission.words) }

  (_, some(after)) = text.cut_text(admission.words) else return false
  after.bytes.first() is not some('a'..='z')
}

// What a text admits, in the order that it's read.
pub fn admissions_in(text: Str) -> List<Admission> {
  found = Admission.all.filter(admission => says(text, admission))
  found.sorted_by(admission => text.cut_text(admission.words).0.size)
}

// The last few words of a text that stops in the middle of a sentence.
pub fn broken_ending(text: Str) -> Text? {
  line = try text.trim().lines().last()
  if line.ends_with(".") or line.ends_with("?") { return none }
  words = line.split(' ').list()
  words[max(0, words.size - 4)..].join(" ")
}
