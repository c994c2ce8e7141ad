fn every_text(history: History) -> List<Text> {
  List.filled_by(history.last_moment() + 1, moment => history.version_at(moment).text())
}

test "typing goes forward, and erasing goes backward" {
  var history = History()
  history.insert(0, "you.".char_list())
  history.insert(3, "r é".char_list())
  history.erase(1, 3)
  expect every_text(history)
    == ["", "y", "yo", "you", "you.", "your.", "your .", "your é.", "yor é.", "yr é."]
}

test "a version says what its edit has erased so far" {
  var history = History()
  history.insert(0, "abcde".char_list())
  history.erase(1, 4)
  expect history.version_at(7)
    == Version { before: ['a'], touched: ['b'], erased: ['c', 'd'], after: ['e'], stroke: :erasing }
}

expect every_text(History()) == [""]

test "every version is what a plain editor showed" (runs: List<(u8, u8, Text)>) {
  var history = History(), page = List<Char>()
  var shown: List<Text> = [""]
  for (place, backspaces, words) in runs[..min(runs.size, 8)] {
    var caret = Int(place) % (page.size + 1)
    count = Int(backspaces) % (caret + 1)
    history.erase(caret - count, caret)
    for _ in 0..count {
      caret -= 1
      _ = page.remove(caret)
      shown.push(Text.from_chars(page))
    }

    typed = words.first_chars(20).char_list()
    history.insert(caret, typed)
    for i, char in typed {
      page.insert(caret + i, char)
      shown.push(Text.from_chars(page))
    }
  }

  expect every_text(history) == shown
}
