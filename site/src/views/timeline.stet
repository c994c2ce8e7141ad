// A draft's history, drawn as a pipe with a valve that slides along it.
import icons { Icon }
import ../rules/dates
import ../state/game
import ../state/winding

const degrees_per_key = 4

fn percent(keys: Int) -> F64 { 100.0 * F64(keys) / F64(winding.draft.last_moment()) }

pub view Timeline() {
  live last = winding.draft.last_moment()

  <div class="timeline">
    <div class="pipe">
      // The browser's own slider lies unseen over the drawing, for the pointer and the keys.
      <input
        key={winding.file}
        type="range"
        aria-label="Wind the draft"
        aria-valuetext="Key {winding.moment} of {@last}, {dates.long(winding.sitting.date())}"
        min="0"
        max={@last}
        value={winding.moment}
        on.input={winding.wind_to(value)}
      />
      <svg aria-hidden="true"><Pipe/><Valve/></svg>
    </div>
    <div class="sittings">
      for stretch in winding.draft.stretches {
        <button
          class="plain"
          class.unexplained={game.progress.is_unexplained(stretch.sitting)}
          aria-pressed={stretch.sitting == winding.sitting}
          style.width="{percent(stretch.end - stretch.start)}%"
          on.click={winding.wind_to(stretch.end)}
        >
          {dates.short(stretch.sitting.date())}
        </button>
      }
    </div>
  </div>
}

view Pipe() {
  <rect class="copper" y="14" width="100%" height="20"/>
  for i, change in winding.draft.history.edits key i {
    <rect
      class="edit {change.stroke.name}"
      x="{percent(change.start)}%"
      y="19"
      width="{percent(change.passage.size)}%"
      height="10"
    />
  }
  <rect
    class="unwritten"
    x="{percent(winding.moment)}%"
    y="19"
    width="{100.0 - percent(winding.moment)}%"
    height="10"
  />
  <Coupling moment={0}/>
  for stretch in winding.draft.stretches { <Coupling moment={stretch.end}/> }
}

view Coupling(moment: Int) {
  <rect
    class="coupling"
    x="{percent(moment)}%"
    y="9"
    width="10"
    height="30"
    rx="2"
    transform="translate(-5)"
  />
}

view Valve() {
  <svg class="valve" x="{percent(winding.moment)}%" y="24">
    <g transform="rotate({winding.moment * degrees_per_key})">
      <circle class="outline" r="16"/>
      for spoke in 0..5 { <path d="M0 0 V-16" transform="rotate({spoke * 72})"/> }
      <circle class="rim" r="16"/>
      <circle class="nut" r="4.5"/>
    </g>
  </svg>
}

pub view Transport() {
  <div class="transport">
    <Jump
      label="Previous edit"
      icon={icons.skip_back}
      to={winding.draft.pause_before(winding.moment)}
    />
    <Jump label="Back one key" icon={icons.chevron_left} to={winding.moment - 1}/>
    <button
      class="play"
      on.click={if winding.is_playing { winding.stop() } else { winding.play() }}
    >
      if winding.is_playing {
        <Icon name={icons.pause}/> "Pause"
      } else {
        <Icon name={icons.play}/> "Play"
      }
    </button>
    <Jump label="Forward one key" icon={icons.chevron_right} to={winding.moment + 1}/>
    <Jump
      label="Next edit"
      icon={icons.skip_forward}
      to={winding.draft.pause_after(winding.moment)}
    />
  </div>
}

view Jump(label: Literal, icon: icons.Drawing, to: Int) {
  <button class="icon" aria-label={label} data-tip={label} on.click={winding.wind_to(to)}>
    <Icon name={icon}/>
  </button>
}
