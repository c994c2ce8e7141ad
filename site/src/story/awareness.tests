// Nobody writes or speaks as if unaware of what they know, or as if aware of what they don't.
import ../rules/answers
import ../rules/helpers
import ../rules/letters
import ../rules/memorial
import ../rules/town { Reading, Town }
import ./exhibits { Fact }
import ./neighbors { Neighbor }
import ./prose { Response, plain }
import ./tributes { Tribute }

// Words that nobody would use once they knew any of the facts beside them. They were found by
// reading the prose. This is the only such list, for replies, speeches and chairs alike, so a new
// phrase belongs here.
const signs_of_ignorance: List<(Text, List<Fact>)> = [
  // June
  ("if there was more", [:passage(:loved), :record(:march_faucet)]),
  ("thought there might be", [:passage(:loved), :record(:march_faucet)]),
  ("had the wrong idea", [:passage(:loved), :record(:specialist)]),
  ("liked to be sure", [:passage(:loved)]),
  ("about to say something", [:passage(:loved)]),
  ("get a mourner", [:record(:specialist)]),
  ("telling twice", [:passage(:her_joint)]),

  // Teo
  ("which one it was", [:truth]),
  ("the one i blew", [:truth]),
  ("my joint would have held", [:truth]),
  ("says bad joint", [:truth]),
  ("which was she lying in", [:truth]),
  ("still thinks", [:truth, :record(:dry_tank)]),
  ("wanted to hear it", [:passage(:her_joint)]),
  ("trust my own hands", [:record(:ceiling)]),
  ("fault after all", [:record(:ceiling)]),
  ("so the place was freezing", [:passage(:oil_dry), :passage(:took_money)]),
  ("why it was so cold", [:passage(:took_money), :record(:dry_tank)]),
  ("enjoying being mad", [:passage(:for_irene)]),

  // Mrs. Pym
  ("I have filed it", [:truth]),
  ("she had to add", [:truth]),
  ("nothing to fear", [:truth]),
  ("such honesty", [:truth]),
  ("have been mistaken", [:passage(:her_joint)]),
  ("then I have ruined", [:record(:ceiling)]),
  ("ashamed to see that it did", [:record(:ceiling)]),
  ("then it was she", [:passage(:bought_piano)]),
  ("I wrote the Rotary", [:record(:piano_moved)]),

  // Walt
  ("not know what debts", [:passage(:her_joint)]),
  ("I supposed so", [:passage(:her_joint), :record(:dry_tank)]),
  ("so she knew", [:record(:dry_tank)]),
  ("had to read it off", [:record(:dry_tank)]),
  ("made a mistake", [:record(:dry_tank)]),
  ("has a cold", [:record(:dry_tank)]),
  ("gone to my grave", [:record(:dry_tank)]),

  // Dr. Rao
  ("not occurred to me", [:record(:results), :record(:river_path)]),
]

// What the author of these words can't have known.
fn unknown_to_author(words: Str) -> List<Fact> {
  said = plain(words)
  signs_of_ignorance.filter(((sign, _)) => said.contains(plain(sign))).flat_map(it => it.1)
}

// Goes by the readings alone, and asks the town nothing.
fn known_to(reader: Neighbor, readings: [Reading]) -> List<Fact> {
  var known = List<Fact>()
  for reading in readings {
    if reading.reader != reader { continue }
    match reading.document {
      :letter(letter) =>
        known.append(letters.admissions_in(letter.text).map(it => Fact.passage(it)))
      :record(event) => known.push(:record(event))
    }
  }

  if known.has(:passage(:her_joint)) or known.has(:record(:ceiling)) { known.push(:truth) }
  known
}

// Something that was said, and all that its author knew at the time.
data Utterance { words: Text, known: List<Fact> }

fn utterances_in(town: Town) -> List<Utterance> {
  var all = List<Utterance>()
  for i, reading in town.readings {
    known = known_to(reading.reader, town.readings[..i + 1])
    for it in answers.reply(town, i) { all.push(Utterance { words: it.words, known }) }
  }

  for neighbor in Neighbor.all {
    known = known_to(neighbor, town.readings)
    for words in memorial.words_from(neighbor, town) { all.push(Utterance { words, known }) }
  }

  all
}

// Words that the March 12 invoice makes someone change don't survive the confession either, since
// it tells them the same thing. This goes by the tables, and needs no list of signs.
fn outdated_by_the_truth(responses: [Response]) -> List<Text> {
  reworded =
    responses.filter(it => it.is_reworded and it.known.has(:record(:ceiling))).map(it => it.origin)
  usual = responses.filter(it => {
    reworded.has(it.origin)
      and not it.is_reworded
      and not it.known.any(fact => fact is :passage(:her_joint) | :record(:ceiling))
  })

  // Being called “the boy” in writing stings, whatever he knows.
  usual.filter(it => it.origin != :reply(:teo_boy_to_blame)).map(it => it.words)
}

fn expect_all_aware(utterances: Set<Utterance>) {
  responses = prose.responses()
  outdated = outdated_by_the_truth(responses)
  var lapses = Set<Text>()
  for utterance in utterances {
    if unknown_to_author(utterance.words).any(it => utterance.known.has(it)) {
      lapses.add(utterance.words)
    }

    if utterance.known.has(:truth) and outdated.has(utterance.words) { lapses.add(utterance.words) }

    sources = responses.filter(it => it.words == utterance.words)
    if not sources.is_empty()
        and not sources.any(it => it.known.all(fact => utterance.known.has(fact))) {
      lapses.add(utterance.words)
    }
  }

  expect lapses == Set<Text>()
}

test "each sign of ignorance is in the prose" {
  story = prose.responses().map(it => plain(it.words)).join("|")
  expect signs_of_ignorance.map(it => it.0).filter(sign => not story.contains(plain(sign))) == []
}

test "after any two letters and two visits, all that's said fits what its author knew" {
  set_time_limit(300s)
  var utterances = Set<Utterance>()
  helpers.for_every_short_week((_, town) => {
    for utterance in utterances_in(town) { utterances.add(utterance) }
  })

  expect_all_aware(utterances)
}

test "over whole weeks, all that's said fits what its author knew" {
  set_time_limit(120s)
  var utterances = Set<Utterance>()
  for seed in 0..10_000 {
    for utterance in utterances_in(helpers.play(helpers.any_week(u16(seed)))) {
      utterances.add(utterance)
    }
  }

  expect_all_aware(utterances)
}

test "whatever is sent, all that's said fits what its author knew" (picks: List<(Neighbor, u16)>) {
  sent = picks.map(((to, pick)) => helpers.send_any(to, pick))
  expect_all_aware(Set.of(utterances_in(helpers.play(sent))))
}

// With no visits, even a tribute's usual words have to fit.
test "whatever is sent, a tribute is true of what its author has and hasn't read" {
  set_time_limit(120s)
  unknown = Tribute.all.map(it => unknown_to_author(it.words()))
  helpers.for_every_town(town => {
    for neighbor in Neighbor.all {
      tribute = memorial.tribute_from(neighbor, town)
      for fact in unknown[Int(tribute)] { expect not town.is_aware(neighbor, fact) }
      if tribute.words().contains("I've told Teo") { expect town.knows(:teo, :took_money) }
    }
  })
}
