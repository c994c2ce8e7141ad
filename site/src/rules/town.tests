import ./helpers { town_after }

fn coming(town: Town) -> List<Neighbor> { Neighbor.all.filter(it => town.is_coming(it)) }

test "with no letters, only June is coming" { expect coming(Town()) == [:june] }

test "a neighbor reacts to each passage that was sent, and to none that was cut short" {
  expect town_after([(:june, "loved you")]).reactions_of(:june) == [:june_old_washer, :june_loved]
  expect town_after([(:june, "loved yo")]).reactions_of(:june) == [:june_old_washer]
}

test "a letter can bring someone, or keep them away" {
  town = town_after([(:june, "Dayton"), (:walt, "Maple Court")])
  expect town.warmth(:june) == 1 - 3 and town.warmth(:walt) == -2 - 1 + 4
  expect coming(town) == [:walt]
}

test "a second letter to the same neighbor changes nothing" {
  expect town_after([(:teo, "bad joint"), (:teo, "van")]) == town_after([(:teo, "bad joint")])
}
