import ./helpers { Move, play, send, send_any, send_words }

fn coming(town: Town) -> List<Neighbor> { Neighbor.all.filter(it => town.is_coming(it)) }

test "with no letters, only June is coming" { expect coming(Town()) == [:june] }

test "a neighbor reacts to each passage that was sent, and to none that was cut short" {
  expect play([send_words(:june, "loved you")]).reactions_of(:june)
    == [:june_old_washer, :june_loved]
  expect play([send_words(:june, "loved yo")]).reactions_of(:june) == [:june_old_washer]
}

test "a letter can bring someone, or keep them away" {
  town = play([send_words(:june, "Dayton"), send_words(:walt, "Maple Court")])
  expect town.warmth(:june) == 1 - 3 and town.warmth(:walt) == -2 - 1 + 4
  expect coming(town) == [:walt]
}

test "a second letter to the same neighbor changes nothing" {
  expect play([send_words(:teo, "bad joint"), send_words(:teo, "van")])
    == play([send_words(:teo, "bad joint")])
}

fn showings(town: Town) -> List<Habit> {
  town.readings.filter_map(it => if it.brought_by is :neighbor(habit) { habit } else { none })
}

test "neighbors compare letters only once both have one" {
  expect not play([send_words(:rao, "sit with June")]).knows(:june, :skipped_scan)

  town = play([send_words(:rao, "sit with June"), send_words(:june, "new washer")])
  expect showings(town) == [:rao_walks_with_june, :june_walks_with_rao]
  expect town.reactions_of(:june) == [:june_new_washer, :june_skipped_scan]
  expect coming(town) == [:rao]
}

test "June keeps a love letter from Teo, though she reads his" {
  expect showings(play([send_words(:june, "loved you"), send_words(:teo, "van is yours")]))
    == [:teo_eats_at_junes]
}

test "a confession is passed from hand to hand" {
  town = play([send_words(:walt, "Go and show Teo")])
  expect showings(town) == [:walt_owns_up, :teo_clears_his_name]
  expect Neighbor.all.filter(it => town.knows(it, :her_joint)) == [:teo, :pym, :walt]
}

test "two letters that disagree are noticed" {
  town = play([send_words(:teo, "van is yours"), send_words(:pym, "to blame")])
  expect town.readings.last()?.reactions == [:teo_boy_to_blame, :teo_better_hands_and_boy_to_blame]
}

test "everyone can be brought to the memorial" {
  expect coming(play(helpers.kindest_letters.map(((to, words)) => send_words(to, words))))
    == Neighbor.all
}

test "every reaction and every habit can come about" {
  var reactions = Set<Reaction>(), habits = Set<Habit>()
  with_records = play([send(:teo_1), :visit(:teo_ceiling), :visit(:teo_dry_tank)])
  for town in helpers.towns_after_two_letters() + [with_records] {
    for reaction in town.readings.flat_map(it => it.reactions) { reactions.add(reaction) }
    for habit in showings(town) { habits.add(habit) }
  }

  expect Reaction.all.filter(it => not reactions.has(it)) == []
  expect Habit.all.filter(it => not habits.has(it)) == []
}

test "each reaction comes once, to all who know enough, in any order of sending" (picks: [u16; 5]) {
  moves = Neighbor.all.map(to => send_any(to, picks[Int(to)]))
  (forward, backward) = (play(moves), play(moves.reversed()))
  for town in [forward, backward] {
    for reader in Neighbor.all {
      due = Reaction.all.filter(
        it => it.reader == reader and it.needs.all(need => town.knows(reader, need))
      )
      expect town.reactions_of(reader).sorted_by(it => Int(it)) == due
    }
  }

  // All that the order can change is whether the blame reaches Teo and Walt.
  for reader in Neighbor.all {
    differing = Admission.all.filter(it => forward.knows(reader, it) != backward.knows(reader, it))
    expect differing == [] or (differing == [:boy_to_blame] and reader is :teo | :walt)
  }
}

test "an accusation goes straight to Walt's store, even if he has a letter to compare" {
  shown = showings(play([send_words(:walt, "cribbage"), send_words(:pym, "run dry")]))
  expect shown.has(:pym_confronts_walt) and not shown.has(:pym_sits_with_walt)
}

test "a record that needs the truth counts whichever comes first, and not before" {
  call = Move.visit(:pym_nephew_phones)
  expect play([send(:pym_4), call]).warmth(:pym) == 1
  expect play([send(:pym_4), send(:teo_2)]).warmth(:pym) == 0
  expect play([send(:pym_4), call, send(:teo_2)]).warmth(:pym) == 3
  expect play([send(:pym_4), send(:teo_2), call]).warmth(:pym) == 3
}

test "the confession still moves someone who has seen the invoice" {
  town = play([send(:teo_1), :visit(:teo_ceiling), send(:pym_2)])
  expect town.warmth(:teo) == -3 - 2 + 1 + 4 and town.warmth(:pym) == -1 - 1
}

test "Teo takes the invoice on the same day, and it makes Mrs. Pym hold back the blame" {
  town = play([send(:teo_5), :visit(:teo_ceiling), send(:pym_1), send(:walt_1)])
  expect town.readings.map(it => (it.reader, it.day))
    == [(:teo, 0), (:teo, 0), (:pym, 0), (:pym, 1), (:walt, 1), (:pym, 1)]
  expect showings(town) == [:teo_proves_it, :walt_sits_with_pym]
}

test "being shown another's letter isn't enough for a visit" {
  town = play([send(:teo_2)])
  expect town.knows(:pym, :her_joint) and town.visit_refusal(:pym_radiator) == :no_letter
}

// The rest of this file checks the town against a plain model of the story. Its habits and records
// are written out afresh, so don't make them read the tables in habits.stet or exhibits.stet.

// `is_comparing` means that the letter is the shower's own, and that the other has had one too.
fn model_shows(from: Neighbor, to: Neighbor, said: [Admission], is_comparing: Bool) -> Bool {
  match (from, to) {
    (:june, :rao) | (:rao, :june) | (:teo, :june) => is_comparing
    (:june, :teo) => is_comparing and not said.has(:loved) and not said.has(:boat)
    (:teo, :pym) => said.has(:her_joint)
    (:teo, :walt) => said.has(:oil_dry)
    (:pym, :june) => said.has(:bought_piano)
    (:pym, :teo) => said.has(:her_joint) or said.has(:boy_to_blame) or said.has(:oil_dry)
    (:pym, :walt) => said.has(:oil_dry) or (is_comparing and not said.has(:listened))
    (:walt, :teo) => said.has(:go_tell)
    (:walt, :pym) => is_comparing and not said.has(:took_money) and not said.has(:paid_debt)
    else => false
  }
}

data ModelLetter { to: Neighbor, said: List<Admission>, readers: List<Neighbor> }

fn model_readers(letter: ModelLetter, model: Model) -> List<Neighbor> {
  pym_holds_back = letter.said.has(:boy_to_blame)
    and not letter.said.has(:her_joint)
    and (model.sent.any(it => it.said.has(:her_joint) and it.readers.has(:pym))
      or model.saw(:pym, "March 12"))

  var readers = letter.readers, asked = 0
  while readers.get(asked) is some(from) {
    asked += 1
    if from == :pym and pym_holds_back { continue }
    for to in Neighbor.all {
      is_comparing = from == letter.to and model.sent.any(it => it.to == to)
      if not readers.has(to) and model_shows(from, to, letter.said, is_comparing) {
        readers.push(to)
      }
    }
  }

  readers
}

// A record goes by its date, and `day` is the day of the week on which it was seen.
data ModelSight { who: Neighbor, date: Text, day: Int }

data Model { sent: List<ModelLetter> = [], sights: List<ModelSight> = [], day: Int = 0 }

fn Model.saw(self, who: Neighbor, date: Str) -> Bool {
  @sights.any(it => it.who == who and it.date == date)
}

// After each letter comes, all of them go as far as they can, the oldest first.
fn Model.send(edit self, letter: Letter) {
  if @sent.any(it => it.to == letter.to) { return }
  said = letters.admissions_in(letter.text)
  @sent.push(ModelLetter { to: letter.to, said, readers: [letter.to] })
  for i in 0..@sent.size { @sent[i].readers = model_readers(@sent[i], self) }
}

fn Model.visit(edit self, who: Neighbor, date: Str) {
  if @day == 5 or @saw(who, date) or not @sent.any(it => it.to == who) { return }
  @sights.push(ModelSight { who, date, day: @day })
  if who == :teo and date == "March 12" { @sights.push(ModelSight { who: :pym, date, day: @day }) }
  if who == :teo and date == "April 8" and not @saw(:walt, date) {
    @sights.push(ModelSight { who: :walt, date, day: @day })
  }

  @day += 1
}

fn model_warmth(sight: ModelSight, known: [Admission], has_truth: Bool) -> Int {
  (warmth, counts) = match (sight.who, sight.date[..]) {
    (:june, "March 25") => (2, known.has(:pie))
    (:june, "June 17") => (3, known.has(:too_busy))
    (:june, "September 23") => (1, true)
    (:teo, "March 12" | "April 8") => (1, true)
    (:teo, "July 22") => (2, has_truth)
    (:pym, "March 12") => (-2, known.has(:boy_to_blame))
    (:pym, "March 18") => (-1, has_truth)
    (:pym, "April 14") => (3, has_truth)
    (:pym, "May 20") => (-2, true)
    (:pym, "August 16") => (2, true)
    (:walt, "April 8") => (-2, true)
    (:walt, "May 6") => (1, true)
    (:walt, "September 2") => (2, known.has(:paid_debt))
    (:rao, "June 10") => (3, known.has(:five_months))
    (:rao, "July 7") => (1, true)
    (:rao, "August 21") => (2, known.has(:no_complaints))
    else => (0, false)
  }

  if counts { warmth } else { 0 }
}

fn expect_as_modeled(town: Town, moves: [Move]) {
  var model = Model {}
  for move in moves {
    match move {
      :send(letter) => model.send(letter)
      :visit(exhibit) => model.visit(exhibit.reader, events.day_of(exhibit.record))
    }
  }

  expect town.day() == model.day
  expect model.sights == town.readings.filter_map(it => {
    :record(event) = it.document else return none
    ModelSight { who: it.reader, date: events.day_of(event), day: it.day }
  })

  for reader in Neighbor.all {
    seen = model.sent.filter(letter => letter.readers.has(reader)).sorted_by(it => Int(it.to))
    readings = town.readings.filter(it => it.reader == reader)
    expect readings.filter_map(it => it.document.to()).sorted_by(it => Int(it))
      == seen.map(it => it.to)

    known = seen.flat_map(letter => letter.said)
    due = Reaction.all.filter(it => it.reader == reader and it.needs.all(need => known.has(need)))
    expect town.reactions_of(reader).sorted_by(it => Int(it)) == due

    has_truth = known.has(:her_joint) or model.saw(reader, "March 12")
    sights = model.sights.filter(it => it.who == reader)
    warmth = first_warmth(reader)
      + due.sum(it => it.warmth)
      + sights.sum(it => model_warmth(it, known, has_truth))
    expect town.warmth(reader) == warmth and town.is_coming(reader) == (warmth > 0)
  }
}

fn expect_secrets_kept(town: Town) {
  expect not town.knows(:walt, :listened)
  for outsider in [Neighbor.teo, :pym, :walt] {
    expect not town.knows(outsider, :loved) and not town.knows(outsider, :boat)
  }

  // The oil money gets out only if Dot tells Walt to own up.
  if town.knows(:pym, :took_money) or town.knows(:pym, :paid_debt) {
    expect town.knows(:walt, :go_tell)
  }
}

test "every choice of letters ends as the model says, and no secret gets out at second hand" {
  set_time_limit(120s)
  var towns = 0, attendances = [0; 5]
  helpers.for_every_town(town => {
    expect_as_modeled(
      town,
      town.readings
        .filter(it => it.brought_by is :player)
        .map(it => Move.send(helpers.letter_in(it))),
    )
    expect_secrets_kept(town)
    towns += 1
    for guest in coming(town) { attendances[Int(guest)] += 1 }
  })

  // Teo, Mrs. Pym and Walt have 8, 7 and 12 letters to choose from, which go in any order.
  sequences = 1 + (8 + 7 + 12) + 2 * (8 * 7 + 8 * 12 + 7 * 12) + 6 * 8 * 7 * 12
  expect towns == 10 * sequences * 7

  // The attendances were recorded from a run, so that a change to anyone's warmth gets noticed.
  expect attendances == [250657, 114800, 130900, 140210, 104236]
}

test "any versions, sent in any order, end as the model says" (picks: List<(Neighbor, u16)>) {
  moves = picks.map(((to, pick)) => send_any(to, pick))
  town = play(moves)
  expect_as_modeled(town, moves)
  expect_secrets_kept(town)
}

test "any two letters and two visits, in any order, end as the model says" {
  set_time_limit(120s)
  helpers.for_every_short_week((moves, town) => expect_as_modeled(town, moves))
}

test "any week ends as the model says" (seed: u16) {
  moves = helpers.any_week(seed)
  expect_as_modeled(play(moves), moves)
  expect_secrets_kept(play(moves))
}

// This is why the tests of every town needn't try these two letters in every position.
test "it makes no difference when June and Dr. Rao get theirs" (picks: [(u8, u16); 5]) {
  order = Neighbor.all.sorted_by(to => picks[Int(to)].0)
  shuffled = play(order.map(to => send_any(to, picks[Int(to)].1)))
  ranked = order.sorted_by(to => helpers.sending_rank(to))
  by_rank = play(ranked.map(to => send_any(to, picks[Int(to)].1)))

  expect Set.of(shuffled.readings.map(it => (it.reader, it.document.to(), it.brought_by)))
    == Set.of(by_rank.readings.map(it => (it.reader, it.document.to(), it.brought_by)))
}
