// Plays Dot's scripts into editing histories. That happens as the page is built, so a step that
// names words which aren't on the page stops the build.
import ../story/neighbors { DraftFile }
import ../story/scripts { Step }
import ../story/sittings { Sitting }
import ./history { History }

// The moments that a sitting's keys led to are those after `start`, up to and including `end`.
pub data Stretch { key sitting: Sitting, start: Int, end: Int }

pub type Draft { pub readonly history: History, pub readonly stretches: List<Stretch> }

const all: List<Draft> = DraftFile.all.map(file => play(file))

pub fn of(file: DraftFile) -> read Draft { all[Int(file)] }

pub fn Draft.last_moment(self) -> Int { @history.last_moment() }

pub fn Draft.text_at(self, moment: Int) -> Text { @history.version_at(moment).text() }

// The blank page at moment 0 belongs to the first sitting.
pub fn Draft.sitting_at(self, moment: Int) -> Sitting {
  @stretches.first_where(stretch => moment <= stretch.end)?.sitting else panic("no such moment")
}

// The nearest moments on each side at which an edit was complete, or else the ends of the history.
pub fn Draft.pause_before(self, moment: Int) -> Int {
  @history.edits.last_where(change => change.end() < moment)?.end() else 0
}

pub fn Draft.pause_after(self, moment: Int) -> Int {
  @history.edits.first_where(change => change.end() > moment)?.end() else @last_moment()
}

fn play(file: DraftFile) -> Draft {
  var history = History(), stretches = List<Stretch>()
  for sitting in Sitting.all.filter(it => it.file == file) {
    start = history.last_moment()
    var caret: Int = history.last_page().size
    for step in scripts.steps(sitting) { caret = take_step(edit history, step, caret) }
    stretches.push(Stretch { sitting, start, end: history.last_moment() })
  }

  Draft { history, stretches }
}

// Returns where the step leaves the caret.
fn take_step(edit history: History, step: Step, caret: Int) -> Int {
  page = Text.from_chars(history.last_page())
  match step {
    :write(words) => {
      history.insert(caret, words.char_list())
      caret + words.char_count()
    }
    :move_after(words) => end_of(words, page)
    :erase(words) => take_step(edit history, :erase_span(words, words), caret)
    :erase_span(first, last) => {
      history.erase(start_of(first, page), end_of(last, page))
      start_of(first, page)
    }
  }
}

fn start_of(words: Str, page: Str) -> Int {
  (before, some(after)) = page.cut_text(words) else panic("a script's words aren't on the page")
  if after.contains(words) { panic("a script's words are on the page twice") }
  before.char_count()
}

fn end_of(words: Str, page: Str) -> Int { start_of(words, page) + words.char_count() }
