// The proofs say that a response comes only once its author has read what it `needs`. These tests
// tie that list to the response's own words.
import ../rules/drafts
import ../rules/helpers
import ../rules/letters
import ./admissions { Admission }
import ./events { Event }
import ./habits { Habit }
import ./neighbors { Neighbor }
import ./prose { Origin, Response, plain }
import ./remarks

// The words by which a response shows that its author has read a passage. They're taken from the
// prose, and never from a list of needs.
table cues(admission: Admission) -> List<Text> {
  :old_washer    => ["old washer", "her doing", "took some doing", "let me do the diner"]
  :loved         => ["love", "loved", "said yes", "how she felt", "cardiologist"]
  :pie           => ["pie"]
  :boat          => ["that boat", "the boat", "asked out", "asked me out"]
  :too_busy      => ["Dayton", "too busy", "did it to June", "picking fights", "rude"]
  :new_washer    => ["new washer", "hasn't dripped", "fixed my faucet", "threading a needle"]
  :bad_joint     => ["bad joint", "telling twice", "she mentioned"]
  :her_joint     => [
    "it was her", "it was hers", "wasn't my joint", "somebody's fault", "trust my own hands",
    "why she quit", "license board", "both ways", "persecute", "two of us crossing",
  ]
  :oil_dry       => [
    "oil tank", "no heat", "so cold", "like a tomb", "said it to my face", "the hard one", "blinds",
  ]
  :nobodys_fault => ["nobody's fault", "nobody lost", "fault after all"]
  :better_hands  => ["better hands", "that'll do", "the nice one"]
  :van           => ["van", "out front again", "drive it"]
  :boy_to_blame  => [
    "the boy", "it was me", "her staff", "gets that one", "what I asked for", "both ways",
    "settled it",
  ]
  :listened      => ["listening", "audience", "window on the street side"]
  :bought_piano  => ["piano", "Rotary", "sold her boat", "gone off fishing"]
  :cheated       => ["cheated", "extra holes", "weeping with laughter"]
  :took_money    => [
    "oil money",
    "so she knew",
    "worst thing about me",
    "wanted to hit him",
    "sat beside that man",
    "need not record",
  ]
  :threat        => ["charged", "within her rights", "keys"]
  :for_irene     => ["Irene", "his wife", "county home", "found out why", "hard one first"]
  :go_tell       => ["heavy end", "own up", "left instructions"]
  :paid_debt     => ["paid it back", "the bank", "installment"]
  :scan_clean    => ["came back clean", "lie to me", "never used"]
  :five_months   => ["five months", "wicked thing", "already counted", "away from medicine"]
  :absolved      => ["that sentence", "house call"]
  :skipped_scan  => ["skipped", "that morning", "a morning", "place she needed to be"]
  :no_complaints => ["complaints", "printed card"]
}

// These have a cue in them, but come from the speaker's own life.
const own_knowledge: List<Text> = [
  "cutting her more pie", "pie at the back", "she is in Dayton", "comb her hair in the van",
  "I knew the van", "my mother's piano",
]

fn words_of(records: [Event]) -> Text {
  records.map(it => "{it.title}. {remarks.about(it)}").join(" ")
}

// A cue gives away no unread passage if it's there in a record that the author has seen.
fn passages_spoken_of(response: Response) -> List<Admission> {
  (rest, seen) = (prose.without(response.words, own_knowledge), plain(words_of(response.records())))
  Admission.all.filter(admission => {
    used = cues(admission).map(cue => plain(cue)).filter(cue => rest.contains(cue))
    used.any(cue => response.passages().has(admission) or not seen.contains(cue))
  })
}

test "a response needs just the passages that it speaks of" {
  var wrong = List<(Origin, List<Admission>)>()
  for response in prose.responses() {
    spoken_of = passages_spoken_of(response)
    if spoken_of != response.passages() { wrong.push((response.origin, spoken_of)) }
  }

  expect wrong == []
}

table record_cues(record: Event) -> List<Text> {
  :march_faucet  => ["carnations"]
  :wedding       => ["wedding", "danced"]
  :specialist    => ["specialist", "his shoes"]
  :last_faucet   => ["last turn"]
  :ceiling       => ["number 11"]
  :dry_tank      => ["cobweb", "initials"]
  :stockroom     => ["cot", "shower"]
  :car_wash      => ["jewelry"]
  :license_board => ["the hearing", "heater on"]
  :nephew_phones => ["nephew", "nephew's"]
  :radiator      => ["oilcloth", "kitchen table"]
  :piano_moved   => ["upright"]
  :maple_court   => ["room 12", "the rates"]
  :will          => ["debts"]
  :irene_buried  => ["funeral"]
  :results       => ["results"]
  :water_heater  => ["rag", "kitchen light"]
  :river_path    => ["that bench", "a bench"]
  else           => []
}

test "a response needs just the records that it speaks of" {
  wrong = prose.responses().filter(response => {
    words = plain(response.words)
    spoken_of = Event.all.filter(it => record_cues(it).any(cue => words.contains(plain(cue))))

    // A tribute leaves the record to the mention that follows it.
    if response.origin is :tribute(_) { spoken_of != [] } else { spoken_of != response.records() }
  })

  expect wrong.map(it => it.origin) == []
}

const truth_cues: List<Text> = ["her own work", "wasn't mine"]

test "only someone who has the truth speaks of it" {
  for response in prose.responses() {
    if truth_cues.any(cue => plain(response.words).contains(plain(cue))) {
      expect response.known.any(it => it is :truth | :passage(:her_joint) | :record(:ceiling))
    }
  }
}

const small_words = plain("""
  a an the this that and if as than about at by for in on out to under with
  I it you they there what how why now no not all ever every
  am is was been do does had has have can't could would will
  """)

// Each run of three words within a sentence, and each run of two that has no small word.
fn phrases_in(text: Str) -> List<Text> {
  var phrases = List<Text>()
  for sentence in text.split('.').list().map(it => plain(it)) {
    words = sentence.words().list()
    for end in 3..=words.size { phrases.push(plain(words[end - 3..end].join(" "))) }
    for end in 2..=words.size {
      pair = words[end - 2..end]
      if not pair.any(it => small_words.contains(" {it} ")) { phrases.push(plain(pair.join(" "))) }
    }
  }

  phrases
}

expect phrases_in("Too busy to come. Sorry.") == [" too busy to ", " busy to come ", " too busy "]

// Dot and a neighbor both happen to use these, about different things.
const coincidences: List<Text> = [
  "I have been", "told people it", "people it was", "it was not", "it is a",
  "if I am", "would have held", "I ever had",
  "told people", "since January", "twenty-nine years", "very quiet",
]

fn her_phrases() -> Set<Text> {
  texts = Neighbor.all.flat_map(to => {
    draft = drafts.of(to.file())
    draft.history.edits.map(change => draft.text_at(change.end()))
  })

  Set.of(texts.flat_map(text => phrases_in(text)))
}

data Page { words: Text, said: List<Admission> }

fn every_page() -> List<Page> {
  texts = Neighbor.all.flat_map(to => helpers.every_version(to.file()))
  texts.map(text => Page { words: plain(text), said: letters.admissions_in(text) })
}

// This needs no cues, so it also covers the parts of her letters that aren't highlighted.
test "a response echoes her words only if they always come with a passage that it needs" {
  set_time_limit(120s)
  pages = every_page()
  hers = her_phrases()
  var unread = List<(Origin, Text)>()
  for response in prose.responses() {
    for phrase in phrases_in(response.words) {
      if not hers.has(phrase) or coincidences.any(it => plain(it) == phrase) { continue }
      lacking = pages.filter(page => not page.words.contains(phrase))
      if response.passages().all(need => lacking.any(page => page.said.has(need))) {
        unread.push((response.origin, phrase))
      }
    }
  }

  expect unread == []
}

test "whatever is sent, a scene is true of whose letter was shown, and of the swap" {
  set_time_limit(120s)
  about_own_letter = Habit.all.filter(
    habit => ["hers", "her letter", "his letter", "his own letter", "left his"].any(
      it => plain(habit.scene()).contains(plain(it))
    )
  )
  helpers.for_every_town(town => {
    for reading in town.readings {
      :neighbor(habit) = reading.brought_by else continue
      if about_own_letter.has(habit) { expect reading.document.to() == habit.from }
      if habit.scene().contains("I'd shown her mine") {
        expect town.readings.any(it => it.reader == habit.from and it.document.to() == habit.to)
      }
    }
  })
}
