import random
import ../story/exhibits { Exhibit }
import ../story/neighbors { DraftFile, Neighbor }
import ../story/sittings { Sitting }
import ./drafts
import ./letters { Letter }
import ./town { Reading, Town }

// A draft's text at each of its moments.
pub fn every_version(file: DraftFile) -> List<Text> {
  draft = drafts.of(file)
  List.filled_by(draft.last_moment() + 1, moment => draft.text_at(moment))
}

// The first moment at which a neighbor's draft had these words in it.
pub fn moment_with(neighbor: Neighbor, words: Str) -> Int {
  draft = drafts.of(neighbor.file())
  for moment in 0..=draft.last_moment() {
    if draft.text_at(moment).contains(words) { return moment }
  }

  panic("the draft never had these words")
}

// Sends each neighbor the first version that has the given words.
pub fn town_after(sent: [(Neighbor, Str)]) -> Town {
  var town = Town()
  for (to, words) in sent {
    town.deliver(Letter.of(to, moment_with(to, words)) else panic("no such version"))
  }

  town
}

pub fn letter_in(reading: Reading) -> Letter {
  reading.document.as_letter() else panic("not a letter")
}

// A draft as she left it at the end of a sitting.
pub fn letter_after(sitting: Sitting) -> Letter {
  end = drafts.of(sitting.file).stretches.first_where(it => it.sitting == sitting)?.end
    else panic("no such sitting")
  Letter.of(sitting.file.recipient else panic("not a neighbor's"), end)
    else panic("no such version")
}

pub type Move = send(Letter) | visit(Exhibit)

pub fn send(sitting: Sitting) -> Move { :send(letter_after(sitting)) }

pub fn play(moves: [Move]) -> Town {
  var town = Town()
  for move in moves {
    match move {
      :send(letter) => town.deliver(letter)
      :visit(exhibit) => town.visit(exhibit)
    }
  }

  town
}

pub const kindest_letters: List<(Neighbor, Str)> = [
  (:june, "boat with me"), (:teo, "van is yours"), (:pym, "buy that piano"),
  (:walt, "owed the Grange"), (:rao, "that machine"),
]

// Multiplying spreads the small numbers that a test tends to draw over the whole of a draft.
pub fn any_letter(to: Neighbor, pick: u16) -> Letter {
  Letter.of(to, Int(pick) * 7919 % (drafts.of(to.file()).last_moment() + 1))
    else panic("no such version")
}

// One letter for each set of admissions that a draft ever had.
pub fn distinct_letters(to: Neighbor) -> List<Letter> {
  versions = List.filled_by(
    drafts.of(to.file()).last_moment() + 1,
    moment => Letter.of(to, moment) else panic("no such version"),
  )
  Map.of(versions, letter => (letters.admissions_in(letter.text), letter)).values()
}

pub fn towns_after_two_letters() -> List<Town> {
  choices = Neighbor.all.flat_map(to => distinct_letters(to))
  var towns = List<Town>()
  for i, first in choices {
    for second in choices[i..] {
      var town = Town()
      town.deliver(first)
      town.deliver(second)
      towns.push(town)
    }
  }

  towns
}

// Checks the town after each way of choosing what to send: to each neighbor nothing, or one letter
// for each set of admissions that their draft ever had. Those of one rank go in every order.
pub fn for_every_town(check: fn(Town)) {
  check_towns_from(Town(), Neighbor.all.flat_map(to => distinct_letters(to)), check)
}

// The order matters only among the drafts that ever had the blame or the confession.
pub table sending_rank(neighbor: Neighbor) -> Int {
  :june                 => 1
  :teo or :pym or :walt => 2
  :rao                  => 3
}

fn check_towns_from(town: Town, choices: [Letter], check: fn(Town)) {
  check(town)
  for letter in choices {
    var next = copy town
    next.deliver(letter)
    later =
      choices.filter(it => it.to != letter.to and sending_rank(it.to) >= sending_rank(letter.to))
    check_towns_from(next, later, check)
  }
}

// Mrs. Pym sees the invoice for the ceiling only from Teo.
pub fn every_visit() -> List<Exhibit> { Exhibit.all.filter(it => it != :pym_ceiling) }

// Any versions and any visits, in any order, including some that can't be made.
pub fn any_week(seed: u16) -> List<Move> {
  var rng = random.new(seed), moves = List<Move>()
  for to in Neighbor.all { moves.push(:send(any_letter(to, u16(rng.below(65536))))) }
  visits = every_visit()
  for _ in 0..14 { moves.push(:visit(visits[rng.below(visits.size)])) }
  rng.shuffle(edit moves)
  moves
}

// Checks the town after each way of sending up to two letters and making up to two visits, in
// every order.
pub fn for_every_short_week(check: fn([Move], Town)) {
  go_on([], Town(), Neighbor.all.flat_map(to => distinct_letters(to)), check)
}

fn go_on(moves: [Move], town: Town, choices: [Letter], check: fn([Move], Town)) {
  check(moves, town)
  if moves.count(it => it is :send(_)) < 2 {
    for letter in choices.filter(it => town.letter_to(it.to) is none) {
      var next = copy town
      next.deliver(letter)
      go_on(moves + [Move.send(letter)], next, choices, check)
    }
  }

  if moves.count(it => it is :visit(_)) < 2 {
    for exhibit in every_visit().filter(it => town.letter_to(it.reader) is not none) {
      var next = copy town
      next.visit(exhibit)
      go_on(moves + [Move.visit(exhibit)], next, choices, check)
    }
  }
}
