import codec
import sha256 { Sha256 }
import ./helpers { play, send, towns_after_two_letters }
import ./memorial

// The passages that a reply's writer had read by the time of writing it.
fn read_by_then(town: Town, position: Size) -> List<Admission> {
  own = town.readings[..position + 1].filter(it => it.reader == town.readings[position].reader)
  own.filter_map(it => it.document.as_letter()).flat_map(it => letters.admissions_in(it.text))
}

test "nobody writes in hindsight of a passage that has yet to reach them" {
  for town in towns_after_two_letters() {
    for i, reading in town.readings {
      for wiser in reading.reactions.flat_map(it => replies.rewordings(it)) {
        expect reply(town, i).any(it => it.words == wiser.words)
          == read_by_then(town, i).any(it => wiser.reason == :knowing(:passage(it)))
      }
    }
  }
}

// The passages in anyone's own letter that their reply doesn't quote.
fn passed_over(town: Town) -> List<(Neighbor, Admission)> {
  var missed = List<(Neighbor, Admission)>()
  for i, reading in town.readings {
    if reading.document.to() != reading.reader { continue }
    quoted = reply(town, i).flat_map(it => it.quotes)
    for passage in letters.admissions_in(helpers.letter_in(reading).text) {
      if not quoted.has(passage) { missed.push((reading.reader, passage)) }
    }
  }

  missed
}

test "after any two letters, everyone has answered every passage in their own" {
  expect Set.of(towns_after_two_letters().flat_map(town => passed_over(town))) == Set()
}

// The digest was recorded from a run, so that a change to anyone's words gets noticed.
test "with no visits, any two letters draw the replies and speeches that were recorded" {
  var said = Sha256()
  for town in towns_after_two_letters() {
    for i, reading in town.readings {
      for it in reply(town, i) {
        said.add("{reading.reader.name}|{it.quotes.map(quote => quote.words).join("|")}|{it.words}")
      }
    }

    for it in Neighbor.all {
      said.add("{town.warmth(it)}|{memorial.words_from(it, town).join("|")}")
    }
  }

  expect codec.hex(said.digest()[..8]) == "8c256dc3baa4d2da"
}

test "the reply to whichever half comes second joins them" {
  (call, confession) = (helpers.Move.visit(:pym_nephew_phones), send(:teo_2))
  record_first = latest_reply(play([send(:pym_4), call, confession]))
  expect record_first.map(it => it.record) == [none, none, :nephew_phones]
  expect record_first[1].quotes == [:her_joint]

  truth_first = latest_reply(play([send(:pym_4), confession, call]))
  expect truth_first.size == 2 and truth_first[1] == record_first[2]
  expect truth_first[1].words.starts_with("I have gone back to my nephew's call.")
}

test "every record is answered, and every row that counts is joined just once" (seed: u16) {
  town = play(helpers.any_week(seed))
  mail = List.filled_by(town.readings.size, i => reply(town, i))
  for i, reading in town.readings {
    if reading.document is :record(event) { expect mail[i].any(it => it.record == event) }
  }

  for exhibit in Exhibit.all {
    joining = impressions.on_joining(exhibit) else continue
    expect mail.count(message => message.any(it => it.words == joining))
      == town.exhibits_moving(exhibit.reader).count(it => it == exhibit)
  }
}
