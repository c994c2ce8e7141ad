// Checks what the prose says about dates and spans of time against the calendar. Every such phrase
// has to be listed here, so a new one can't go unchecked.
import time { Date }
import ../rules/answers
import ../rules/dates
import ../rules/helpers
import ../rules/memorial
import ./events { Event, day_of }
import ./insights
import ./invoices { Invoice }
import ./neighbors { Neighbor }
import ./prose { plain }
import ./remarks
import ./scripts
import ./sittings { Sitting }
import ./tributes

// Something that the prose says, and whether the calendar bears it out.
data TimePhrase { words: Text, is_true: Bool }

fn holds(words: Str, is_true: Bool) -> TimePhrase { TimePhrase { words, is_true } }

// These words are filled in from the calendar, so it's enough that the prose has them.
fn reads(words: Str) -> TimePhrase { holds(words, true) }

fn days(from: Date, to: Date) -> Int { to.day_number() - from.day_number() }
fn days_between(from: Event, to: Event) -> Int { days(from.date(), to.date()) }
fn month_of(event: Event) -> Text { day_of(event).cut(' ').0 }
fn weekday_of(event: Event) -> Text { dates.weekday(event.date()) }

fn in_drafts() -> List<TimePhrase> {
  [
    reads("since {events.year - 29}"),
    holds("twenty-nine years", events.year - 1974 == 29),
    holds("with me on {day_of(:boat_trip)}", Sitting.june_4.date() < Event.boat_trip.date()),
    holds(
      "a new washer on {weekday_of(:last_faucet)}",
      days(Event.last_faucet.date(), Sitting.june_5.date()) is 1..=6,
    ),
    reads("a bad joint on {day_of(:grange_line)}"),
    reads("You asked on {day_of(:grange_meeting)}"),
    reads("in the eye since {day_of(:flood)}"),
    reads("{weekday_of(:cribbage)} as usual"),
    reads("{weekday_of(:no_cribbage)}, if I am still"),
    reads("I went on {day_of(:scan)}"),
    reads("Coffee, you said, on {day_of(:checkup)}"),
    holds("You cost me five months", Event.results.month - Event.checkup.month == 5),
    reads("On {day_of(:february_faucet)} I drove as far as the diner"),
  ]
}

fn in_her_books() -> List<TimePhrase> {
  [
    holds("Wants a scan anyhow, on {day_of(:scan)}", days_between(:checkup, :scan) > 0),
    holds("On site 8:30 to 11:30", Invoice.february_faucet.hours == 3),
    holds("County General, 9:00", remarks.about(:february_faucet).contains("8:30 to 11:30")),
    holds("The one that failed on {day_of(:flood)}", days_between(:flood, :ceiling) > 0),
    holds("the week before the flood", days_between(:flood, :dry_tank) > 0),
    holds("went up $900 a month at New Year", Event.flood.month == 1),
    reads("thank-you flowers since {month_of(:march_faucet)}"),
    reads("take a boat out in {month_of(:boat_trip)}"),
    holds("Put this in last spring", Sitting.june_3.date().month is 3..=5),
  ]
}

fn in_insights() -> List<TimePhrase> {
  [
    holds("For three weeks", days(Sitting.june_3.date(), Sitting.june_4.date()) / 7 == 3),
    reads("fit for {month_of(:boat_trip)}"),
    holds("She wrote this within the hour", Sitting.walt_2.date() == Event.dry_tank.date()),
    holds(
      "At four in the morning",
      Sitting.rao_2.clock.starts_with("4:") and Sitting.rao_2.clock.ends_with("am"),
    ),
  ]
}

fn in_responses() -> List<TimePhrase> {
  [
    holds("every Monday night", weekday_of(:january_faucet) == "Tuesday"),
    reads("Any {weekday_of(:february_faucet)}"),
    reads("most {weekday_of(:march_faucet)}s"),
    holds("She stayed three hours", Invoice.february_faucet.hours == 3),
    reads("a morning in {month_of(:february_faucet)}"),
    reads("ordering toast since {month_of(:teo_leaves)}"),
    holds("all year", Event.teo_leaves.month == 1),
    holds("laughed since Christmas", Event.flood.month == 1),
    reads("It wasn't in {month_of(:flood)}"),
    reads("in this hall since {month_of(:flood)}"),
    holds("no scan that winter", Event.scan.month <= 2),
    holds("A hundred and forty days", days_between(:checkup, :results) == 140),
    holds("those five months", Event.results.month - Event.checkup.month == 5),
    holds("rude to you this summer", Sitting.june_4.date().month is 6..=8),
    holds(
      "the way I had her last week",
      days(events.day_she_died.monday(), events.memorial_day.monday()) == 7,
    ),
    reads("a {dates.weekday(events.memorial_day)} shift"),
  ]
}

fn time_phrases() -> List<TimePhrase> {
  in_drafts() + in_her_books() + in_insights() + in_responses()
}

// What a neighbor tells of their own life before any letter came, or of what's still to come.
const outside_the_week: List<Text> = [
  "years ago",
  "all those years",
  "three years and the most",
  "forty years",
  "nineteen years",
  "fifty years",
  "in 1990",
  "the week after",
  "for two weeks",
  "the hour he does",
  "item one on Monday",
  "until Monday",
  "next year",
  "that morning",
  "one morning",
  "a morning",
  "that day",
  "the day of",
  "that night",
  "a good night",
  "all eight of them at night",
  "lay awake wondering",
  "I shall sleep",
]

// What a neighbor has done since reading something, and how many nights that takes.
const since_reading: List<(Text, Int)> = [
  ("this morning, by the first post", 0),
  ("went in this morning", 0),
  ("have begun turning it off", 1),
]

// The calendar has nothing to set beside these of Dot's.
const off_the_calendar: List<Text> = [
  "since 1988", "this year",
  "twice a year", "a year is a long time", "card for a year", "used to be three hours",
  "two hours", "license board, 2:00", "treatment, 10:00", "funeral, 11:00",
]

fn typed_at(sitting: Sitting) -> Text {
  var typed = ""
  for step in scripts.steps(sitting) {
    typed.add(if step is :write(words) { words } else { " " })
  }

  typed
}

fn all_prose() -> List<Text> {
  Sitting.all.map(sitting => typed_at(sitting))
    + Sitting.all.filter_map(sitting => insights.into(sitting))
    + Event.all.map(event => "{event.title}. {remarks.about(event)}")
    + prose.responses().map(response => response.words)
    + List.filled_by(6, guests => tributes.afterward(guests))
}

test "what the prose says of dates and times is true by the calendar" {
  expect time_phrases().filter(it => not it.is_true).map(it => it.words) == []
}

const time_words = plain("""
  January February March April July August September October November December
  Monday Tuesday Wednesday Thursday Friday Saturday Sunday
  spring summer fall autumn winter Christmas hour week month year days
  """)

// June is also a name and May a verb, so those count only where a month would stand.
fn tells_time(text: Str) -> Bool {
  words = text.words().list()
  for i, word in words {
    is_dated = (i > 0 and words[i - 1] is "in" | "since" | "until" | "last")
      or words.get(i + 1)?.to_int() is not none
    if word is "june" | "may" and is_dated { return true }
    if time_words.contains(" {word} ") or time_words.contains(" {word.trim_suffix("s")} ") {
      return true
    }

    if word.to_int() is some(1900..=2100) or word.cut(':').1?.to_int() is not none { return true }
  }

  false
}

expect tells_time(
  plain(each("Tuesdays", "since 1974", "at 9:00", "by June 3", "in May", "ten days"))
)

expect not tells_time(plain("June may read number 11."))

test "every date and span of time in the prose is listed here" {
  listed = listed_for_neighbors() + off_the_calendar
  expect all_prose().map(text => prose.without(text, listed)).filter(it => tells_time(it)) == []
}

// A phrase that stayed listed after it had gone would excuse the same words anywhere else.
test "every phrase that's listed here is in the prose" {
  story = all_prose().map(text => plain(text)).join("|")
  listed = listed_for_neighbors() + off_the_calendar
  expect listed.filter(it => not story.contains(plain(it))) == []
}

fn listed_for_neighbors() -> List<Text> {
  time_phrases().map(it => it.words) + outside_the_week + since_reading.map(it => it.0)
}

const day_and_night_words = plain("""
  day night nights overnight dawn morning mornings evening yesterday lately awake sleep slept woke
  """)

test "whatever a neighbor says of days, nights and sleep is listed here too" {
  listed = listed_for_neighbors()
  unlisted = prose.responses().map(it => prose.without(it.words, listed)).filter(rest => {
    tells_time(rest) or rest.words().list().any(word => day_and_night_words.contains(" {word} "))
  })

  expect unlisted == []
}

test "nobody claims more time with a letter or a record than Mail's dates allow" {
  var claims = Set<Text>()
  for seed in 0..1000 {
    town = helpers.play(helpers.any_week(u16(seed)))
    for i, _ in town.readings {
      for it in answers.reply(town, i) { note_claims(it.words, 0, edit claims) }
    }

    // A speech or a chair may be about their latest letter, and what it adds about their latest
    // record.
    for neighbor in Neighbor.all {
      own = town.readings.filter(it => it.reader == neighbor)
      for i, words in memorial.words_from(neighbor, town) {
        latest = own.last_where(it => (it.document is :letter(_)) == (i == 0))?.day else 0
        note_claims(words, events.visiting_days - latest, edit claims)
      }
    }
  }

  expect claims == Set<Text>()
}

// Adds each phrase in these words that takes more nights than have passed.
fn note_claims(words: Str, nights: Int, edit claims: Set<Text>) {
  for (phrase, needed) in since_reading {
    if needed > nights and plain(words).contains(plain(phrase)) { claims.add(phrase) }
  }
}

test "she writes to Walt at cribbage time, except on the day that she finds him out" {
  for sitting in Sitting.all.filter(it => it.file == :walt and it.cause != :dry_tank) {
    expect dates.weekday(sitting.date()) == weekday_of(:cribbage) and sitting.clock == "8:00 pm"
  }
}
