// Cuts a version into runs of text that are each drawn in one style.
import ./history { Version }
import ./letters

// `fresh` has just been typed. `erased` has just been taken out, and is no part of the text.
pub type Ink = dry | fresh | erased | caret

pub data Run { ink: Ink, is_admission: Bool = false, text: Text = "" }

pub fn runs(version: Version) -> List<Run> {
  marks = admission_marks(version.text())
  start = version.before.size
  caret = start + version.touched.size
  touched: Ink = if version.stroke == :typing { :fresh } else { :dry }

  var all = split(version.before, marks, :dry) + split(version.touched, marks[start..], touched)
  all.push(Run { ink: :caret })
  if not version.erased.is_empty() {
    all.push(Run { ink: :erased, text: Text.from_chars(version.erased) })
  }

  all + split(version.after, marks[caret..], :dry)
}

// A letter on paper shows nothing of how it was edited.
pub fn printed_runs(text: Str) -> List<Run> { split(text.char_list(), admission_marks(text), :dry) }

// Says for each character whether it's part of an admission.
fn admission_marks(text: Str) -> List<Bool> {
  var marks = List.filled(text.char_count(), false)
  for admission in letters.admissions_in(text) {
    start = letters.start_of(admission, text)
    for i in start..start + admission.words.char_count() { marks[i] = true }
  }

  marks
}

fn split(chars: [Char], marks: [Bool], ink: Ink) -> List<Run> {
  var found = List<Run>()
  for i, char in chars {
    if i == 0 or marks[i] != marks[i - 1] { found.push(Run { ink, is_admission: marks[i] }) }
    found[found.size - 1].text.push_char(char)
  }

  found
}
