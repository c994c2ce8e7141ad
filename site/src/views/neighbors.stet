// Who has shown what to whom, how each neighbor feels about coming, and the visits that are found.
import icons { Icon }
import ../state/game
import ../story/habits { Habit }
import ../story/invoices
import ../story/neighbors { Neighbor }
import ../story/remarks
import ./portraits { Bust }
import ./visiting { Visiting }

table place_of(neighbor: Neighbor) -> (Int, Int) {
  :rao  => (45, 122)
  :june => (175, 122)
  :teo  => (295, 54)
  :pym  => (295, 190)
  :walt => (415, 122)
}

pub view Neighbors() {
  var unfolded: Neighbor? = none

  <PipeMap/>
  <ul>
    for neighbor in Neighbor.all {
      <li><Standing neighbor={neighbor}/><Visits to={neighbor} unfolded={edit @unfolded}/></li>
    }
  </ul>
}

view PipeMap() {
  <figure>
    <svg viewBox="0 0 460 246" role="img" aria-label="Who talks to whom">
      for habit in Habit.all { <Pipe habit={habit} layer="casing"/> }
      for habit in Habit.all { <Pipe habit={habit} layer="bore"/> }
      for i, reading in game.town.readings key i {
        if reading.brought_by is :neighbor(habit) { <Pipe habit={habit} layer="water"/> }
      }
      for neighbor in Neighbor.all { <Person neighbor={neighbor}/> }
    </svg>
    <figcaption>
      "Pipes join people who talk. One runs blue once a letter or a record has gone along it."
    </figcaption>
  </figure>
}

view Pipe(habit: Habit, layer: Literal) {
  (from, to) = (place_of(habit.from), place_of(habit.to))

  <line class={layer} x1={from.0} y1={from.1} x2={to.0} y2={to.1}/>
}

view Person(neighbor: Neighbor) {
  (x, y) = place_of(neighbor)

  <g transform="translate({x} {y})">
    <rect
      class="frame"
      class.lit={game.town.is_coming(neighbor)}
      x="-31"
      y="-31"
      width="62"
      height="62"
      rx="8"
    />
    <g transform="translate(-32 -33) scale(0.64)"><Bust of={neighbor}/></g>
    <text y={if neighbor == :teo { -38 } else { 47 }}>
      {neighbor.short_name}
    </text>
  </g>
}

view Standing(neighbor: Neighbor) {
  is_coming = game.town.is_coming(neighbor)

  <div>
    <p><b>{neighbor.short_name}</b> " {neighbor.role}"</p>
    <ReadSoFar reader={neighbor}/>
  </div>
  <div class="answer" class.yes={is_coming}>
    <Gauge warmth={game.town.warmth(neighbor)}/>
    if is_coming { "Coming" } else { "Not coming" }
  </div>
}

// To leave room for the gauges, these open for one neighbor at a time, and fold away again once a
// visit has been made.
view Visits(to: Neighbor, edit unfolded: Neighbor?) {
  found = game.found_visits.filter(it => it.reader == to)

  if found.is_empty() { return }

  is_open = @unfolded == to
  left = game.town.unseen(found).size

  <div class="visits">
    <button
      class="plain fold"
      aria-expanded={is_open}
      on.click={@unfolded = if is_open { none } else { to }}
    >
      if left == 0 {
        "No records left to show {to.short_name}"
      } else {
        "{left.with_noun("record", "records")} to show {to.short_name}"
      }
      <Icon name={if is_open { icons.chevron_up } else { icons.chevron_down }}/>
    </button>
    if is_open {
      for exhibit in found {
        <p class="topic">
          <b>{invoices.label(exhibit.record)}</b> " · {remarks.about(exhibit.record)}"
        </p>
        <Visiting exhibit={exhibit} on.visit={@unfolded = none}/>
      }
    }
  </div>
}

view ReadSoFar(reader: Neighbor) {
  documents = game.town.readings.filter(it => it.reader == reader).map(it => it.document)
  letters = documents.filter(it => it is :letter(_)).map(it => it.title())
  records = documents.filter(it => it is :record(_)).map(it => it.title())

  <p class="has-read">
    if not letters.is_empty() {
      "Has read {letters.join(", ")}"
    } else if records.is_empty() {
      "Has read nothing"
    } else {
      "Has read no letter"
    }
  </p>
  if not records.is_empty() { <p class="has-seen">"Has seen {records.join(", ")}"</p> }
}

// The needle is in the green, right of center, just when the warmth is above zero.
view Gauge(warmth: Int) {
  <svg viewBox="-30 -28 60 32" aria-hidden="true">
    <path d="M-23 0 A23 23 0 0 1 0 -23" fill="none" stroke="#e0a293" stroke-width="8"/>
    <path d="M0 -23 A23 23 0 0 1 23 0" fill="none" stroke="#7fb78a" stroke-width="8"/>
    <path
      class="needle"
      d="M-2.5 0 L0 -26 L2.5 0Z"
      transform="rotate({(warmth * 14 - 7).clamp(-85, 85)})"
    />
    <circle r="4"/>
  </svg>
}
