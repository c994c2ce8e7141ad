// A letter is one version of a draft, addressed to the neighbor that it was written for.
import time { Date }
import ../story/admissions { Admission }
import ../story/neighbors { Neighbor }
import ./drafts

// No other file can make or change one, so every letter is her draft at that moment, character for
// character.
pub type Letter { pub readonly to: Neighbor, pub readonly moment: Int, pub readonly text: Text }
  claim 0 <= @moment <= drafts.of(@to.file()).last_moment()
  claim @text.char_list() == drafts.of(@to.file()).history.replay(@moment)

// Any version that once existed can be sent, and no other.
pub fn Letter.of(to: Neighbor, moment: Int) -> Letter? {
  claim (result is not none) == (0 <= moment <= drafts.of(to.file()).last_moment())
  claim if result is some(letter) { letter.to == to and letter.moment == moment }

  draft = drafts.of(to.file())
  if not (0 <= moment <= draft.last_moment()) { return none }
  Letter { to, moment, text: draft.text_at(moment) }
}

pub fn Letter.date(self) -> Date { drafts.of(@to.file()).sitting_at(@moment).date() }

// This defines "a passage that's in a text": its words are there, and aren't part of longer ones.
pub spec fn has_passage(text: Str, admission: Admission) -> Bool {
  opaque

  any start in 0..=text.size { stands_at(text, admission.words, start) }
}

spec fn stands_at(text: Str, words: Str, start: Int) -> Bool {
  end = start + words.size
  0 <= start
    and end <= text.size
    and appears_at(text, words, start)
    and (start == 0 or not text[start - 1].is_letter())
    and (end == text.size or not text[end].is_letter())
}

// The first byte at which a text has these as whole words.
pub fn find_words(text: Str, words: Str) -> Size? {
  claim if result is some(start) { stands_at(text, words, start) }
  claim every start in 0..(result else text.size + 1) { not stands_at(text, words, start) }

  var from = 0
  while from <= text.size {
    start = from + try text.bytes[from..].find_bytes(words)
    if not is_letter_at(text, start - 1) and not is_letter_at(text, start + words.size) {
      return start
    }

    from = start + 1
  }

  none
}

fn is_letter_at(text: Str, at: Int) -> Bool { text.get(at) is some('a'..='z' | 'A'..='Z') }

pub fn says(text: Str, admission: Admission) -> Bool {
  claim result == has_passage(text, admission)

  find_words(text, admission.words) is not none
}

// Loving your pie isn't loving you.
const mistakes_pie_for_love = says("I have loved your pie", :loved)
claim not mistakes_pie_for_love

// What a text admits, in the order that it's read.
pub fn admissions_in(text: Str) -> List<Admission> {
  found = Admission.all.filter(admission => says(text, admission))
  found.sorted_by(admission => start_of(admission, text))
}

// How many characters come before a passage that the text has.
pub fn start_of(admission: Admission, text: Str) -> Int {
  text[..(find_words(text, admission.words) else panic("the text doesn't say that"))].char_count()
}

// The period after one of these doesn't end a sentence.
const titles = ["Dr.", "Mr.", "Mrs."]

// The last few words of a text that stops in the middle of a sentence.
pub fn broken_ending(text: Str) -> Text? {
  line = try text.trim().lines().last()
  is_title = titles.any(title => line.ends_with(title))
  if (line.ends_with(".") and not is_title) or line.ends_with("?") { return none }
  words = line.split(' ').list()
  words[max(0, words.size - 4)..].join(" ")
}
