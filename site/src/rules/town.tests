import ./helpers { town_after }

fn coming(town: Town) -> List<Neighbor> { Neighbor.all.filter(it => town.is_coming(it)) }

test "with no letters, only June is coming" { expect coming(Town()) == [:june] }

test "a neighbor reacts to each passage that was sent, and to none that was cut short" {
  expect town_after([(:june, "loved you")]).reactions_of(:june) == [:june_old_washer, :june_loved]
  expect town_after([(:june, "loved yo")]).reactions_of(:june) == [:june_old_washer]
}

test "a letter can bring someone, or keep them away" {
  town = town_after([(:june, "Dayton"), (:walt, "Maple Court")])
  expect town.warmth(:june) == 1 - 3 and town.warmth(:walt) == -2 - 1 + 4
  expect coming(town) == [:walt]
}

test "a second letter to the same neighbor changes nothing" {
  expect town_after([(:teo, "bad joint"), (:teo, "van")]) == town_after([(:teo, "bad joint")])
}

fn showings(town: Town) -> List<Habit> { town.readings.filter_map(reading => reading.shown) }

test "neighbors compare letters only once both have one" {
  expect not town_after([(:rao, "sit with June")]).knows(:june, :skipped_scan)

  town = town_after([(:rao, "sit with June"), (:june, "new washer")])
  expect showings(town) == [:rao_walks_with_june, :june_walks_with_rao]
  expect town.reactions_of(:june) == [:june_new_washer, :june_skipped_scan]
  expect coming(town) == [:rao]
}

test "June keeps a love letter from Teo, though she reads his" {
  expect showings(town_after([(:june, "loved you"), (:teo, "van is yours")]))
    == [:teo_eats_at_junes]
}

test "a confession is passed from hand to hand" {
  town = town_after([(:walt, "Go and show Teo")])
  expect showings(town) == [:walt_owns_up, :teo_clears_his_name]
  expect Neighbor.all.filter(it => town.knows(it, :her_joint)) == [:teo, :pym, :walt]
}

test "two letters that disagree are noticed" {
  town = town_after([(:teo, "van is yours"), (:pym, "to blame")])
  expect town.readings.last()?.reactions == [:teo_boy_to_blame, :teo_better_hands_and_boy_to_blame]
}

test "everyone can be brought to the memorial" {
  expect coming(town_after(helpers.kindest_letters)) == Neighbor.all
}

test "every reaction and every habit can come about" {
  var reactions = Set<Reaction>(), habits = Set<Habit>()
  for town in helpers.towns_after_two_letters() {
    for reaction in town.readings.flat_map(it => it.reactions) { reactions.add(reaction) }
    for habit in showings(town) { habits.add(habit) }
  }

  expect Reaction.all.filter(it => not reactions.has(it)) == []
  expect Habit.all.filter(it => not habits.has(it)) == []
}

test "each reaction comes once, to all who know enough, in any order of sending" (picks: [u16; 5]) {
  sent = Neighbor.all.map(to => helpers.any_letter(to, picks[Int(to)]))
  var forward = Town(), backward = Town()
  for letter in sent { forward.deliver(letter) }
  for letter in sent.reversed() { backward.deliver(letter) }

  for reader in Neighbor.all {
    due = Reaction.all.filter(
      it => it.reader == reader and it.needs.all(need => forward.knows(reader, need))
    )
    expect forward.reactions_of(reader).sorted_by(it => Int(it)) == due
    expect backward.reactions_of(reader).sorted_by(it => Int(it)) == due
  }
}

test "an accusation goes straight to Walt's store, even if he has a letter to compare" {
  shown = showings(town_after([(:walt, "cribbage"), (:pym, "run dry")]))
  expect shown.has(:pym_confronts_walt) and not shown.has(:pym_sits_with_walt)
}
