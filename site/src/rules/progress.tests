import ./answers { Paragraph }
import ./helpers { having_explained }
import ./town { Reading }

// This is worked out apart from mailbox.stet, so that a slip there can't hide one here.
fn mail(progress: Progress) -> List<(Reading, List<Paragraph>, Bool?)> {
  town = progress.town()
  List.filled_by(
    town.readings.size,
    i => (town.readings[i], answers.reply(town, i), answers.change_of_plan(town, i)),
  )
}

test "sending a letter and saving only ever adds to the mail" (picks: [(u8, u16); 5]) {
  var progress = Progress()
  for to in Neighbor.all.sorted_by(it => picks[Int(it)].0) {
    earlier = mail(progress)
    expect helpers.send_any(to, picks[Int(to)].1).make_in(edit progress)
    progress = json.decode<Progress>(json.encode(progress))
    expect mail(progress)[..earlier.size] == earlier
  }
}

test "no second letter takes back or rewrites the mail that the first one brought" {
  for (first, second) in helpers.pairs_of_letters() {
    if first.to == second.to { continue }
    var progress = Progress()
    expect progress.send(first)
    earlier = mail(progress)
    expect progress.send(second)
    expect mail(progress)[..earlier.size] == earlier
  }
}

test "each change of mind offers a visit of its own, and no other sitting does" {
  offers =
    Sitting.all.map(sitting => Exhibit.all.filter(it => having_explained([sitting]).has_found(it)))
  expect offers.map(it => it.size)
    == Sitting.all.map(it => if turning_points.has(it) { 1 } else { 0 })
  expect offers.flat_map(it => it) == helpers.every_visit()
}

test "a visit is refused until it's found, and after the memorial" {
  var progress = having_explained([:walt_2, :teo_2])
  expect progress.send(helpers.letter_after(:teo_1))
  expect not progress.visit(:teo_dry_tank) and progress.visit_refusal(:teo_ceiling) is none
  expect progress.hold_memorial(progress.week)
  expect not progress.visit(:teo_ceiling) and progress.day() == 5
}

test "a save keeps the week in order, and each move only adds to the mail" (seed: u16) {
  var progress = having_explained(turning_points)
  moves = helpers.any_week(seed)
  for i, move in moves {
    (earlier, day) = (mail(progress), progress.day())
    is_made = move.make_in(edit progress)
    progress = json.decode<Progress>(json.encode(progress))
    later = mail(progress)
    expect later[..earlier.size] == earlier and (later.size > earlier.size) == is_made
    expect later[earlier.size..].all(it => it.0.day == day)
    expect progress.day() == if is_made and move is :visit(_) { day + 1 } else { day }
    expect progress.town() == helpers.play(moves[..i + 1])
  }
}

test "a save can't be forged to show a record that was never found" {
  moves = `"sent":[{"to":"teo","moment":4}],"visits":[{"exhibit":"teo_ceiling","after_postings":1}]`
  expect json.try_decode<Progress>("\{{moves}}") is none
  expect json.try_decode<Progress>("\{{moves},\"explained\":[\"teo_2\"]}")?.day() == 1
}
