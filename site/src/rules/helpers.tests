import random
import ../story/exhibits { Exhibit }
import ../story/neighbors { DraftFile, Neighbor }
import ../story/sittings { Sitting }
import ./drafts
import ./letters { Letter }
import ./progress { Progress }
import ./town { Reading, Town }

// A draft's text at each of its moments.
pub fn every_version(file: DraftFile) -> List<Text> {
  draft = drafts.of(file)
  List.filled_by(draft.last_moment() + 1, moment => draft.text_at(moment))
}

// The first moment at which a neighbor's draft had these words in it.
pub fn moment_with(neighbor: Neighbor, words: Str) -> Int {
  draft = drafts.of(neighbor.file())
  for moment in 0..=draft.last_moment() {
    if draft.text_at(moment).contains(words) { return moment }
  }

  panic("the draft never had these words")
}

pub fn letter_in(reading: Reading) -> Letter {
  reading.document.as_letter() else panic("not a letter")
}

// A draft as she left it at the end of a sitting.
pub fn letter_after(sitting: Sitting) -> Letter {
  end = drafts.of(sitting.file).stretches.first_where(it => it.sitting == sitting)?.end
    else panic("no such sitting")
  Letter.of(sitting.file.recipient else panic("not a neighbor's"), end)
    else panic("no such version")
}

pub type Move = send(Letter) | visit(Exhibit)

pub fn send(sitting: Sitting) -> Move { :send(letter_after(sitting)) }

// Sends the first version that has these words.
pub fn send_words(to: Neighbor, words: Str) -> Move {
  :send(Letter.of(to, moment_with(to, words)) else panic("no such version"))
}

// Multiplying spreads the small numbers that a test tends to draw over the whole of a draft.
pub fn send_any(to: Neighbor, pick: u16) -> Move {
  moment = Int(pick) * 7919 % (drafts.of(to.file()).last_moment() + 1)
  :send(Letter.of(to, moment) else panic("no such version"))
}

fn Move.make_in_town(self, edit town: Town) {
  match self {
    :send(letter) => town.deliver(letter)
    :visit(exhibit) => town.visit(exhibit)
  }
}

// The town after these moves, with no save in between.
pub fn play(moves: [Move]) -> Town {
  var town = Town()
  for move in moves { move.make_in_town(edit town) }

  town
}

// Returns false if the game refuses the move.
pub fn Move.make_in(self, edit game: Progress) -> Bool {
  match self {
    :send(letter) => game.send(letter)
    :visit(exhibit) => game.visit(exhibit)
  }
}

pub fn having_explained(sittings: [Sitting]) -> Progress {
  var game = Progress()
  for sitting in sittings { expect game.guess(sitting, sitting.cause) == :right }

  game
}

pub const kindest_letters: List<(Neighbor, Str)> = [
  (:june, "boat with me"), (:teo, "van is yours"), (:pym, "buy that piano"),
  (:walt, "owed the Grange"), (:rao, "that machine"),
]

// For each neighbor, one letter for each set of admissions that their draft ever had.
fn distinct_letters() -> List<Letter> {
  Neighbor.all.flat_map(to => {
    versions = List.filled_by(
      drafts.of(to.file()).last_moment() + 1,
      moment => Letter.of(to, moment) else panic("no such version"),
    )
    Map.of(versions, letter => (letters.admissions_in(letter.text), letter)).values()
  })
}

// A reply depends on what came before it, so this has each pair in both orders. If both are to the
// same neighbor, only the first gets there.
pub fn pairs_of_letters() -> List<(Letter, Letter)> {
  choices = distinct_letters()
  choices.flat_map(first => choices.map(second => (first, second)))
}

pub fn towns_after_two_letters() -> List<Town> {
  pairs_of_letters().map(((first, second)) => play([:send(first), :send(second)]))
}

// Checks the town after each way of choosing what to send: to each neighbor nothing, or one letter
// for each set of admissions that their draft ever had. Those of one rank go in every order.
pub fn for_every_town(check: fn(Town)) { check_towns_from(Town(), distinct_letters(), check) }

// The order matters only among the drafts that ever had the blame or the confession.
pub table sending_rank(neighbor: Neighbor) -> Int {
  :june                 => 1
  :teo or :pym or :walt => 2
  :rao                  => 3
}

fn check_towns_from(town: Town, choices: [Letter], check: fn(Town)) {
  check(town)
  for letter in choices {
    var next = copy town
    next.deliver(letter)
    later =
      choices.filter(it => it.to != letter.to and sending_rank(it.to) >= sending_rank(letter.to))
    check_towns_from(next, later, check)
  }
}

// Mrs. Pym sees the invoice for the ceiling only from Teo.
pub fn every_visit() -> List<Exhibit> { Exhibit.all.filter(it => it != :pym_ceiling) }

// Any versions and any visits, in any order, including some that can't be made.
pub fn any_week(seed: u16) -> List<Move> {
  var rng = random.new(seed), moves = List<Move>()
  for to in Neighbor.all { moves.push(send_any(to, u16(rng.below(65536)))) }
  visits = every_visit()
  for _ in 0..14 { moves.push(:visit(visits[rng.below(visits.size)])) }
  rng.shuffle(edit moves)
  moves
}

// Checks the town after each way of sending up to two letters and making up to two visits, in
// every order.
pub fn for_every_short_week(check: fn([Move], Town)) {
  go_on([], Town(), distinct_letters(), check)
}

fn go_on(moves: [Move], town: Town, choices: [Letter], check: fn([Move], Town)) {
  check(moves, town)
  var options = List<Move>()
  if moves.count(it => it is :send(_)) < 2 {
    options.append(choices.filter(it => town.letter_to(it.to) is none).map(it => Move.send(it)))
  }

  if moves.count(it => it is :visit(_)) < 2 {
    visits = every_visit().filter(it => town.letter_to(it.reader) is not none)
    options.append(visits.map(it => Move.visit(it)))
  }

  for move in options {
    var next = copy town
    move.make_in_town(edit next)
    go_on(moves + [move], next, choices, check)
  }
}
