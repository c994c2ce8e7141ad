// Nobody writes or speaks as if unaware of what they know, or as if aware of what they don't.
import ../rules/answers
import ../rules/helpers
import ../rules/letters
import ../rules/memorial
import ../rules/town { Reading, Town }
import ./exhibits { Fact }
import ./neighbors { Neighbor }
import ./prose { Response, plain }

// Words that nobody would use once they knew a fact. They were found by reading the prose.
fn signs_of_ignorance(fact: Fact) -> List<Text> {
  match fact {
    :truth => [
      "which one it was",
      "I have filed it",
      "the one i blew",
      "she had to add",
      "nothing to fear",
      "my joint would have held",
      "still thinks",
      "says bad joint",
      "such honesty",
      "which was she lying in",
    ]
    :passage(:her_joint) => ["wanted to hear it", "have been mistaken", "not know what debts"]
    :passage(:oil_dry | :took_money) => ["so the place was freezing"]
    :passage(:for_irene) => ["enjoying being mad"]
    :passage(:bought_piano) => ["then it was she"]
    :record(:march_faucet) => ["if there was more", "thought there might be"]
    :record(:specialist) => ["had the wrong idea", "get a mourner"]
    :record(:ceiling) => [
      "trust my own hands",
      "fault after all",
      "then I have ruined",
      "ashamed to see that it did",
    ]
    :record(:dry_tank) => [
      "why it was so cold", "so she knew", "had to read it off", "made a mistake", "I supposed so",
      "still thinks", "has a cold", "gone to my grave",
    ]
    :record(:piano_moved) => ["I wrote the Rotary"]
    :record(:results | :river_path) => ["not occurred to me"]
    else => []
  }
}

// Goes by the readings alone, and asks the town nothing.
fn known_to(reader: Neighbor, readings: [Reading]) -> List<Fact> {
  var known = List<Fact>()
  for reading in readings {
    if reading.reader != reader { continue }
    match reading.document {
      :letter(letter) =>
        known.append(letters.admissions_in(letter.text).map(it => Fact.passage(it)))
      :record(event) => known.push(:record(event))
    }
  }

  if known.has(:passage(:her_joint)) or known.has(:record(:ceiling)) { known.push(:truth) }
  known
}

// Something that was said, and all that its author knew at the time.
data Remark { words: Text, known: List<Fact> }

fn remarks_in(town: Town) -> List<Remark> {
  var all = List<Remark>()
  for i, reading in town.readings {
    known = known_to(reading.reader, town.readings[..i + 1])
    for it in answers.reply(town, i) { all.push(Remark { words: it.words, known }) }
  }

  for neighbor in Neighbor.all {
    known = known_to(neighbor, town.readings)
    for words in memorial.words_from(neighbor, town) { all.push(Remark { words, known }) }
  }

  all
}

// Words that the March 12 invoice makes someone change don't survive the confession either, since
// it tells them the same thing. This goes by the tables, and needs no list of signs.
fn outdated_by_the_truth(responses: [Response]) -> List<Text> {
  reworded =
    responses.filter(it => it.is_reworded and it.known.has(:record(:ceiling))).map(it => it.origin)
  usual = responses.filter(it => {
    reworded.has(it.origin)
      and not it.is_reworded
      and not it.known.any(fact => fact is :passage(:her_joint) | :record(:ceiling))
  })

  // Being called “the boy” in writing stings, whatever he knows.
  usual.filter(it => it.origin != :reply(:teo_boy_to_blame)).map(it => it.words)
}

fn expect_all_aware(remarks: Set<Remark>) {
  responses = prose.responses()
  outdated = outdated_by_the_truth(responses)
  var lapses = Set<Text>()
  for remark in remarks {
    words = plain(remark.words)
    for sign in remark.known.flat_map(it => signs_of_ignorance(it)) {
      if words.contains(plain(sign)) { lapses.add(sign) }
    }

    if remark.known.has(:truth) and outdated.has(remark.words) { lapses.add(remark.words) }

    sources = responses.filter(it => it.words == remark.words)
    if not sources.is_empty()
        and not sources.any(it => it.known.all(fact => remark.known.has(fact))) {
      lapses.add(remark.words)
    }
  }

  expect lapses == Set<Text>()
}

test "each sign of ignorance is in the prose" {
  story = prose.responses().map(it => plain(it.words)).join("|")
  signs = prose.responses().flat_map(it => it.known).flat_map(it => signs_of_ignorance(it))
  expect signs.filter(sign => not story.contains(plain(sign))) == []
}

test "after any two letters and two visits, all that's said fits what its author knew" {
  set_time_limit(300s)
  var remarks = Set<Remark>()
  helpers.for_every_short_week((_, town) => {
    for remark in remarks_in(town) { remarks.add(remark) }
  })

  expect_all_aware(remarks)
}

test "over whole weeks, all that's said fits what its author knew" {
  set_time_limit(120s)
  var remarks = Set<Remark>()
  for seed in 0..10_000 {
    for remark in remarks_in(helpers.play(helpers.any_week(u16(seed)))) { remarks.add(remark) }
  }

  expect_all_aware(remarks)
}
