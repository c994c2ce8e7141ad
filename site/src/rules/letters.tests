import ./helpers

expect admissions_in("I have loved you") == [:loved]
expect admissions_in("I have loved you for years") == [:loved]
expect admissions_in("I have loved your pie for years") == [:pie]
expect admissions_in("I have loved your for years") == []
expect admissions_in("I have loved yo") == []
expect admissions_in("The van is yours. You made a bad joint.") == [:van, :bad_joint]
expect admissions_in(each("bathe boy is to blame", "The van is yoursIt")) == []
expect admissions_in("I have loved your pie. I have loved you.") == [:pie, :loved]

expect broken_ending("June,\n\nWhat I have been meaning to ") == "have been meaning to"
expect broken_ending("June,\n\nAb") == "Ab"
expect broken_ending("Dear Mrs.") == "Dear Mrs."
expect broken_ending(each("", "All done.", "Thursday?\n")) is none

test "the words at which a letter is said to break off are its own last words" {
  for text in Neighbor.all.flat_map(to => helpers.every_version(to.file())) {
    if broken_ending(text) is some(words) { expect text.trim().ends_with(words) }
  }
}

test "every version that stops within its greeting is seen to break off" {
  versions = Neighbor.all.flat_map(to => helpers.every_version(to.file()))
  greetings = versions.filter(text => text.trim().lines().size == 1)
  expect greetings.filter(text => broken_ending(text) != text.trim()) == []
}

test "a letter can be cut at any moment of its draft, and no other" {
  last = drafts.of(:teo).last_moment()
  expect Letter.of(:teo, 0)?.text == ""
  expect Letter.of(:teo, 9)?.text == "Teo,\n\nYou"
  expect Letter.of(:teo, last) is not none
  expect Letter.of(:teo, last + 1) is none
  expect Letter.of(:teo, -1) is none
}

test "every admission is in some version that can be sent" {
  var found = Set<Admission>()
  for neighbor in Neighbor.all {
    draft = drafts.of(neighbor.file())
    for change in draft.history.edits {
      for admission in admissions_in(draft.text_at(change.end())) { found.add(admission) }
    }
  }

  expect found == Set.of(Admission.all)
}
