import ../story/neighbors { Neighbor }
import ../story/prose { plain }
import ./helpers
import ./letters { Letter }

fn town_with(sent: [Letter]) -> Town {
  var town = Town()
  for letter in sent { town.deliver(letter) }

  town
}

// A reply depends on what came before it, so this has each pair of letters in both orders.
fn every_exchange() -> List<Town> {
  choices = Neighbor.all.flat_map(to => helpers.distinct_letters(to))
  choices.flat_map(first => choices.map(second => town_with([first, second])))
}

// Words that nobody would write after reading a passage.
table signs_of_ignorance(admission: Admission) -> List<Text> {
  :loved      => ["if there was more", "had the wrong idea"]
  :her_joint  => ["which one it was", "I have filed it", "I supposed so", "telling twice"]
  :took_money => ["so that's why it was so cold"]
  else        => []
}

fn lapses_of_memory(town: Town) -> List<Text> {
  var lapses = List<Text>()
  for i, reading in town.readings {
    written = plain(reply(town, i).map(it => it.words).join(" "))
    read_by_then = town.readings[..i + 1].filter(it => it.reader == reading.reader)
    for known in read_by_then.flat_map(it => letters.admissions_in(it.letter.text)) {
      lapses.append(signs_of_ignorance(known).filter(sign => written.contains(plain(sign))))
    }
  }

  lapses
}

test "after any two letters, nobody writes as if they hadn't read what they have" {
  expect Set.of(every_exchange().flat_map(town => lapses_of_memory(town))) == Set<Text>()
}

test "replies keep to that for any versions, in any order" (picks: List<(Neighbor, u16)>) {
  town = town_with(picks.map(((to, pick)) => helpers.any_letter(to, pick)))
  expect lapses_of_memory(town) == []
}
