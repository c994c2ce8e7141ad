// Taking back one letter or visit, and when that's refused.
import random
import ../helpers { Move, send }
import ../mailbox { Message }

fn game_after(moves: [Move]) -> Progress {
  var game = helpers.having_explained(turning_points)
  for move in moves { expect move.make_in(edit game) }

  game
}

fn errands(game: Progress) -> List<Errand> {
  game.town().readings.filter_map(it => game.errand_behind(it))
}

// For each move, the number of the later one that keeps it from being taken back.
fn blockers(moves: [Move]) -> List<Int?> {
  game = game_after(moves)
  errands(game).map(errand => {
    refusal = try game.take_back_refusal(errand)
    :needed(some(later)) = refusal else panic("nothing later needs it")
    errands(game).find_where(it => it == game.errand_behind(later)) else panic("no such errand")
  })
}

test "a letter stays while its neighbor has been visited" {
  expect blockers([send(:walt_1), send(:june_4), :visit(:june_wedding)]) == [none, 2, none]
}

test "a letter stays while a later message is about it" {
  expect blockers([send(:june_5), send(:rao_4)]) == [1, none]
}

test "a letter stays if it's why its neighbor was shown another" {
  // June keeps her love letter from Teo, but he shows her his because she has had one.
  expect blockers([send(:june_1), send(:teo_5)]) == [1, none]
}

test "a letter stays if a later reply answers a passage in it" {
  expect blockers([send(:teo_2), send(:pym_1)]) == [1, none]
}

test "a letter stays if a later message would say something else about coming" {
  // Teo's own letter is all that keeps Walt's from bringing him, and it changes none of his words.
  expect blockers([send(:teo_1), send(:walt_4)]) == [1, none]
}

test "a letter stays if a new message would turn up without it" {
  // Only the confession in Teo's letter keeps Mrs. Pym from showing Walt the blame.
  expect blockers([send(:pym_1), send(:teo_2), send(:walt_1)])[1] == 2
}

test "a visit stays while there's mail from a later day" {
  later = each(Move.visit(:june_last_faucet), send(:walt_1))
  expect blockers([send(:june_5), :visit(:june_wedding), later]) == [1, 2, none]
}

test "nothing is taken back twice, or once the doors are open" {
  var game = game_after([send(:june_5), send(:walt_1)])
  [first, second] = errands(game) else panic("there were two")
  expect game.take_back(first) is none and game.take_back(first) == :gone
  expect game.hold_memorial(game.week)
  expect game.take_back(second) == :doors_open and errands(game) == [second]
}

test "a letter that's sent after choosing again isn't the one from the week before" {
  var game = game_after([send(:june_5)])
  earlier = errands(game)[0]
  expect game.hold_memorial(game.week) and game.choose_again(game.week)
  expect send(:june_5).make_in(edit game) and game.take_back(earlier) == :gone
}

test "June is as warm as in a new game, once her first letter has been taken back" {
  var game = game_after([send(:june_4)])
  expect game.take_back(errands(game)[0]) is none and send(:june_1).make_in(edit game)
  expect game.town().warmth(:june) == 7
}

test "a second letter that was forged into a save doesn't take the place of the first" {
  var game = json.decode<Progress>(`{"sent":[{"to":"teo","moment":4},{"to":"teo","moment":5}]}`)
  expect game.take_back(errands(game)[0]) == :needed(none)
}

// The messages that each move brings, when just these moves are made in a new game. This doesn't
// use a save, or the mailbox's batches.
fn news(moves: [Move]) -> List<List<Message>> {
  List.filled_by(moves.size, i => {
    mailbox.messages(helpers.play(moves[..i + 1]))[helpers.play(moves[..i]).readings.size..]
  })
}

fn omitting<T: Copy>(items: [T], at: Int) -> List<T> { items[..at] + items[at + 1..] }

// Tries to take back one of the moves that made this game, and returns whether it went.
fn try_taking_back(edit game: Progress, moves: [Move], at: Int) -> Bool {
  before = copy game
  (kept, afresh) = (omitting(news(moves), at), news(omitting(moves, at)))
  refusal = game.take_back(errands(game)[at])
  game = json.decode<Progress>(json.encode(game))
  expect (refusal is none) == (afresh == kept)
  if refusal is some(it) {
    :needed(some(later)) = it else panic("nothing later needs it")
    expect game == before and kept[at..].any(batch => batch[0].reading == later)
    return false
  }

  expect mailbox.messages(game.town()) == kept.flat_map(it => it)
  expect game.day() == before.day() - if moves[at] is :visit(_) { 1 } else { 0 }
  expect game.town().readings.all(it => it.day <= game.day())
  expect game.explained_count() == 19

  var again = copy game
  expect moves[at].make_in(edit again) and again.take_back(errands(before)[at]) == :gone
  true
}

test "of any two letters, one goes just when the other's mail would be the same without it" {
  set_time_limit(120s)
  for (first, second) in helpers.pairs_of_letters() {
    if first.to == second.to { continue }
    moves = [Move.send(first), Move.send(second)]
    for at in 0..2 {
      var game = game_after(moves)
      expect try_taking_back(edit game, moves, at) or at == 0
    }
  }
}

test "any week can be taken apart as it goes, and the last move can always go" (seed: u16) {
  set_time_limit(120s)
  var rng = random.new(seed), game = game_after([]), moves = List<Move>()
  for move in helpers.any_week(seed) {
    if move.make_in(edit game) { moves.push(move) }
    if moves.is_empty() or rng.below(3) > 0 { continue }
    at = rng.below(moves.size)
    if try_taking_back(edit game, moves, at) { moves = omitting(moves, at) }
  }

  while not moves.is_empty() {
    expect try_taking_back(edit game, moves, moves.size - 1)
    moves.truncate(moves.size - 1)
  }

  expect game.town().readings.is_empty()
}
