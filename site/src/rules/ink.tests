import ../story/neighbors { DraftFile }
import ./drafts

test "at every moment of every draft, the runs spell its text and mark its admissions" {
  for file in DraftFile.all {
    draft = drafts.of(file)
    for moment in 0..=draft.last_moment() {
      kept = runs(draft.history.version_at(moment)).filter(run => run.ink != :erased)
      text = draft.text_at(moment)
      expect kept.map(run => run.text).join("") == text
      expect printed_runs(text).map(run => run.text).join("") == text
      marked = kept.filter(run => run.is_admission).map(run => run.text).join("")
      expect marked == letters.admissions_in(text).map(it => it.words).join("")
    }
  }
}

test "a passage is marked where it stands as whole words" {
  marked = printed_runs("Café. I have loved your hat. I have loved you.")
  expect marked.map(run => (run.text, run.is_admission))
    == [("Café. I have loved your hat. ", false), ("I have loved you", true), (".", false)]
}
