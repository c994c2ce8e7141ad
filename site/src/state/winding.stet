// Which draft is open, and the moment that each has been wound to.
import ../rules/drafts
import ../story/neighbors { DraftFile }
import ../story/sittings { Sitting }
import ./desk
import ./game

const key_time = 34ms
const backspace_time = 16ms
const pause_between_edits = 700ms
const pause_between_sittings = 2s

var chosen_file = DraftFile.june
pub var is_playing = false
var moments = Map<DraftFile, Int>()

// The player's own letter turns up only after the memorial.
pub live files =
  DraftFile.all.filter(it => it.recipient is not none or game.progress.is_memorial_held)

pub live file = if @files.has(@chosen_file) { @chosen_file } else { DraftFile.june }
pub live draft = drafts.of(@file)

// A draft opens as she left it.
pub live moment = @moments.get(@file) else @draft.last_moment()
pub live sitting = @draft.sitting_at(@moment)

pub fn stop() { @is_playing = false }

pub fn choose(chosen: DraftFile) {
  stop()
  @chosen_file = chosen
}

pub fn wind_to(target: Int) {
  stop()
  @moments[@file] = target.clamp(0, @draft.last_moment())
}

pub fn play() {
  if @moment == @draft.last_moment() { wind_to(0) }
  @is_playing = true
}

// Opens a draft as it was at the end of a sitting.
pub fn show(shown: Sitting) {
  choose(shown.file)
  for stretch in @draft.stretches {
    if stretch.sitting == shown { wind_to(stretch.end) }
  }

  desk.open(:drafts)
}

pub fn watch(chosen: DraftFile) {
  choose(chosen)
  wind_to(0)
  play()
  desk.open(:drafts)
}

task press_keys {
  run while @is_playing

  while @moment < @draft.last_moment() and desk.open_apps.has(:drafts) {
    @moments[@file] = @moment + 1
    await sleep(time_to_next_key())
  }

  stop()
}

fn time_to_next_key() -> Duration {
  change = @draft.history.edits[@draft.history.edit_at(@moment) else return key_time]
  if @draft.stretches.any(stretch => stretch.end == @moment) { return pause_between_sittings }
  if change.end() == @moment { return pause_between_edits }
  if change.stroke == :erasing { backspace_time } else { key_time }
}
