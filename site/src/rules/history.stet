// A draft's editing history, which can be wound to any keystroke. A *moment* is the number of keys
// that had been pressed, so the page is blank at moment 0.

pub type Stroke = typing | erasing

// One run of keys. The passage was typed from its start, or backspaced over from its end, while the
// text on either side of it stayed still.
pub data Edit {
  stroke: Stroke,
  start: Size,
  before: List<Char>,
  passage: List<Char>,
  after: List<Char>,
}

pub fn Edit.end(self) -> Int { @start + @passage.size }

// How much of the passage is on the page at a moment during this edit.
fn Edit.size_at(self, moment: Int) -> Int {
  match @stroke {
    :typing => moment - @start
    :erasing => @end() - moment
  }
}

spec fn Edit.page_at(self, moment: Int) -> [Char] {
  @before + @passage[..@size_at(moment)] + @after
}

// Each edit takes up the page just as the one before left it.
spec fn follows(earlier: Edit, later: Edit) -> Bool {
  later.start == earlier.end() and later.page_at(later.start) == earlier.page_at(earlier.end())
}

pub type History { pub readonly edits: List<Edit> }
  claim if @edits.first() is some(first) { first.start == 0 and first.page_at(0).is_empty() }
  claim every i in 1..@edits.size { follows(@edits[i - 1], @edits[i]) }
  claim every j, later in @edits {
    every i in 0..j { @edits[i].end() <= later.start }
  }

pub fn History.new() -> History { History { edits: [] } }

pub fn History.last_moment(self) -> Int { @edits.last()?.end() else 0 }

// The page as the last edit left it.
pub fn History.last_page(self) -> List<Char> {
  last = @edits.last() else return []
  last.before + last.passage[..last.size_at(last.end())] + last.after
}

pub fn History.insert(edit self, at: Size, passage: [Char]) {
  page = @last_page()
  start = @last_moment()
  @edits.push(Edit { stroke: :typing, start, before: page[..at], passage, after: page[at..] })
}

pub fn History.erase(edit self, from: Size, to: Size) {
  page = @last_page()
  start = @last_moment()
  passage = page[from..to]
  @edits.push(Edit { stroke: :erasing, start, before: page[..from], passage, after: page[to..] })
}

// The position of the edit whose key brought the page to this moment.
pub fn History.edit_at(self, moment: Int) -> Size? {
  claim if result is some(i) {
    i < @edits.size and @edits[i].start < moment <= @edits[i].end()
  }

  claim (result is not none) == (0 < moment <= @last_moment())

  if moment <= 0 { return none }
  @edits.find_where(change => moment <= change.end())
}

// The page at one moment, cut around the edit that was under way. The caret is after `touched`.
// `erased` is what that edit had taken out by then, and is no part of the text.
pub data Version {
  before: List<Char> = [],
  touched: List<Char> = [],
  erased: List<Char> = [],
  after: List<Char> = [],
  stroke: Stroke = :typing,
}

pub fn Version.text(self) -> Text { Text.from_chars(@before + @touched + @after) }

pub fn History.version_at(self, moment: Int) -> Version {
  require 0 <= moment <= @last_moment()
  claim result.before + result.touched + result.after == @replay(moment)

  position = @edit_at(moment) else return Version {}
  proof matches_replay(self, position, moment)
  change = @edits[position]
  size = change.size_at(moment)
  Version {
    before: change.before,
    touched: change.passage[..size],
    erased: if change.stroke == :erasing { change.passage[size..] } else { [] },
    after: change.after,
    stroke: change.stroke,
  }
}

// This defines "her draft at that moment": begin with a blank page, and press her keys one by one.
pub spec fn History.replay(self, moment: Int) -> [Char] {
  decreases max(moment, 0)

  position = @edit_at(moment) else return []
  @edits[position].press(@replay(moment - 1), moment)
}

// What the one key that leads to `moment` does to a page. It adds a character at the caret, or
// takes away the one before it.
spec fn Edit.press(self, page: [Char], moment: Int) -> [Char] {
  require @start < moment <= @end()

  caret = @before.size + @size_at(moment - 1)
  if caret > page.size { return page }
  match @stroke {
    :typing => page[..caret] + [@passage[moment - 1 - @start]] + page[caret..]
    :erasing => page[..caret - 1] + page[caret..]
  }
}

// The induction goes back one key at a time, and from the start of an edit to the end of the last.
proof fn matches_replay(history: History, i: Size, moment: Int) {
  require i < history.edits.size and history.edits[i].start <= moment <= history.edits[i].end()
  decreases moment + i
  claim history.edits[i].page_at(moment) == history.replay(moment)

  if moment > history.edits[i].start {
    matches_replay(history, i, moment - 1)
  } else if i > 0 {
    matches_replay(history, i - 1, moment)
  }
}
