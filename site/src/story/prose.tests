// Gathers the story's prose for the tests that read it.
import ./admissions { Admission }
import ./events { Event }
import ./exhibits { Exhibit, Fact }
import ./habits { Habit }
import ./impressions
import ./manners
import ./mentions
import ./neighbors { Neighbor }
import ./reactions { Reaction }
import ./replies
import ./rewording { Rewording }
import ./tributes { Tribute }

// Where in the story's tables some words come from.
pub type Origin =
  | reply(Reaction)
  | impression(Exhibit)
  | joining(Exhibit)
  | mention(Exhibit)
  | tribute(Tribute)
  | scene(Habit)
  | manners(Neighbor)

// Something that a neighbor says or does, and all that they're sure to know by then. One that's
// reworded takes the place of the usual words from the same origin.
pub data Response { origin: Origin, words: Text, known: List<Fact> = [], is_reworded: Bool = false }

pub fn Response.passages(self) -> List<Admission> {
  Admission.all.filter(it => @known.has(:passage(it)))
}

pub fn Response.records(self) -> List<Event> { Event.all.filter(it => @known.has(:record(it))) }

fn as_facts(passages: [Admission]) -> List<Fact> { passages.map(it => Fact.passage(it)) }

fn with_rewordings(usual: Response, rewordings: [Rewording]) -> List<Response> {
  [usual] + rewordings.map(it => {
    known = if it.reason is :knowing(fact) { usual.known + [fact] } else { copy usual.known }
    Response { origin: usual.origin, words: it.words, known, is_reworded: true }
  })
}

pub fn responses() -> List<Response> {
  var all = List<Response>()
  for it in Reaction.all {
    usual = Response { origin: :reply(it), words: replies.words(it), known: as_facts(it.needs) }

    all.append(with_rewordings(usual, replies.rewordings(it)))
  }

  for it in Exhibit.all {
    var known: List<Fact> = [:record(it.record)]
    usual = Response { origin: :impression(it), words: impressions.words(it), known }
    all.append(with_rewordings(usual, impressions.rewordings(it)))
    if it.only_with is some(fact) { known.push(fact) }
    if impressions.on_joining(it) is some(words) {
      all.push(Response { origin: :joining(it), words, known })
    }

    for said in [mentions.in_speech(it), mentions.on_chair(it)] {
      if said is some(words) { all.push(Response { origin: :mention(it), words, known }) }
    }
  }

  for it in Tribute.all {
    usual = Response { origin: :tribute(it), words: it.words(), known: as_facts(it.needs) }
    all.append(with_rewordings(usual, it.rewordings()))
  }

  for it in Habit.all { all.push(Response { origin: :scene(it), words: it.scene() }) }

  for it in Neighbor.all {
    all.push(Response { origin: :manners(it), words: manners_of(it) })
  }

  all
}

fn manners_of(reader: Neighbor) -> Text {
  """
    {manners.on_opening(reader)}. {manners.on_a_blank_page(reader)}.
    {manners.on_nothing_new(reader)}. {manners.on_old_news(reader)}.
    {manners.on_breaking_off(reader, "")}
    """
}

const spaces_and_stops = ascii_set(" \n.,;?!()\"")

// A text's words in small letters, with a space on each side of each, so that one of these contains
// another only as whole words.
pub fn plain(text: Str) -> Text {
  lower = text.lower_ascii().replace(": ", " ").replace("‘", " ").replace("’", " ")
  " {lower.split_in(spaces_and_stops).filter(word => not word.is_empty()).join(" ")} "
}

expect plain("She said: \"Don't.\"\nAt 9:00") == " she said don't at 9:00 "

// The plain words of a text, with a dash in place of each of these phrases.
pub fn without(text: Str, phrases: [Text]) -> Text {
  var rest = plain(text)
  for phrase in phrases { rest = rest.replace(plain(phrase), " - ") }

  rest
}

expect without("The van is in the vanguard.", ["the van"]) == " - is in the vanguard "
