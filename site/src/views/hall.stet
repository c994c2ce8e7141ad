// The Grange hall on the day, with five chairs set out in front of the stage.
import ../state/game
import ../story/neighbors { Neighbor }
import ./portraits { Bust, Dot }

const chair_x = [130, 255, 380, 720, 850]
const lectern_x = 550

pub view Hall(guests: [Neighbor], turn: Neighbor?) {
  <svg
    viewBox="0 0 1000 380"
    role="img"
    aria-label="The Grange hall, with {guests.size} of five chairs taken"
  >
    <Room/>
    <Piano/>
    <Easel/>
    if turn is some(neighbor) {
      x = if guests.has(neighbor) { lectern_x } else { chair_x[Int(neighbor)] }
      <path class="beam" style.translate="{x}px" d="M-16 0 H16 L84 366 Q0 386 -84 366Z"/>
    }
    for neighbor in Neighbor.all { <Chair neighbor={neighbor}/> }
    for guest in guests { <Guest neighbor={guest} is_speaking={turn == guest}/> }
    for neighbor in Neighbor.all { <PlaceCard neighbor={neighbor}/> }
    <g class="inked" transform="translate({lectern_x})">
      <path d="M-46 236 H46 L36 362 H-36Z" fill="#8a5631"/>
      <rect x="-60" y="222" width="120" height="16" rx="3" fill="#a96e3f"/>
      <path
        d="M0 322 V268 M0 284 l-11 -10 M0 284 l11 -10 M0 298 l-11 -10 M0 298 l11 -10"
        stroke="#e3b65c"
        stroke-width="3"
      />
    </g>
  </svg>
}

// The walls and the floor run on past the edges of the picture, to fill a window of any shape.
view Room() {
  <rect x="-1000" y="-400" width="3000" height="800" fill="#e6cf9f"/>
  <path d="M590 0 q-6 60 30 66 q8 34 30 10 q30 22 44 -18 q26 -14 20 -58Z" fill="#d3b67e"/>
  <rect x="-1000" y="150" width="3000" height="70" fill="#55766b"/>
  <rect x="-1000" y="206" width="3000" height="26" fill="#bd8a55"/>
  <rect x="-1000" y="232" width="3000" height="42" fill="#5d3a22"/>
  <rect x="-1000" y="274" width="3000" height="500" fill="#946238"/>
  <path d="M-1000 30 H2000" stroke="#b8692f" stroke-width="8"/>
  for joint in 1..=14 {
    <rect
      x={joint * 56 + 30}
      y="23"
      width="12"
      height="14"
      rx="2"
      fill={if joint == 11 { "#fff3c4" } else { "#8d4c22" }}
    />
  }
  for side in [1, -1] {
    <g class="inked" transform="translate(500) scale({side} 1)" fill="#8f2f2a">
      <path d="M-1500 -400 H-410 V0 Q-420 100 -470 140 Q-450 180 -456 222 H-1500Z"/>
      <path
        d="M-440 0 Q-446 90 -480 136 M-472 0 Q-474 80 -492 130 M-540 0 V222 M-590 0 V222"
        fill="none"
        stroke="#641d1a"
      />
    </g>
  }
}

view Piano() {
  <g class="inked" transform="translate(730 92)">
    <path d="M0 6 H160 V126 H0Z" fill="#5b3524"/>
    <rect x="-5" width="170" height="9" rx="2" fill="#74452d"/>
    <rect x="16" y="20" width="128" height="34" fill="#74452d"/>
    <rect x="-4" y="66" width="168" height="15" fill="#fffcf3"/>
    <path
      d="M6 71 H158"
      stroke-width="9"
      stroke-linecap="butt"
      stroke-dasharray="4 3 4 9 4 3 4 3 4 9"
    />
    <path d="M4 81 v45 M156 81 v45" stroke-width="7"/>
  </g>
}

view Easel() {
  <g class="inked" transform="translate(230 62)">
    <path d="M-26 100 L-40 158 M26 100 L40 158" stroke="#5b3524" stroke-width="6"/>
    <rect x="-54" width="108" height="116" rx="3" fill="#e3b65c"/>
    <rect x="-46" y="8" width="92" height="100" fill="#bfe0ea"/>
    <g transform="translate(-50 8)"><Dot/></g>
  </g>
  <g class="inked" transform="translate(330 218)">
    for i, lean in [-20, -7, 8, 21] key i {
      <path d="M0 -24 L{lean} {lean.abs() - 78}" stroke="#2f6b43" stroke-width="3"/>
      <circle
        cx={lean}
        cy={lean.abs() - 78}
        r="9"
        fill={if i % 2 == 0 { "#f6cf7a" } else { "#f3b9a4" }}
      />
    }
    <path d="M-20 -34 H20 L15 0 H-15Z" fill="#aab4b6"/>
  </g>
}

view Chair(neighbor: Neighbor) {
  <g class="inked" transform="translate({chair_x[Int(neighbor)]})" fill="#c8bfa8">
    <path d="M-38 368 V262 q0 -12 12 -12 H26 q12 0 12 12 V368 h-7 V282 H-31 V368Z"/>
  </g>
}

view PlaceCard(neighbor: Neighbor) {
  <g transform="translate({chair_x[Int(neighbor)]})">
    <rect class="inked" x="-48" y="324" width="96" height="27" rx="3" fill="#fffcf3"/>
    <text y="343">{neighbor.short_name}</text>
  </g>
}

view Guest(neighbor: Neighbor, is_speaking: Bool) {
  (x, y) = if is_speaking { (lectern_x, 224) } else { (chair_x[Int(neighbor)], 326) }

  <g class="guest guest-{neighbor.name}" class.speaking={is_speaking} style.translate="{x}px {y}px">
    <g transform="scale(1.2) translate(-50 -100)">
      <Bust of={neighbor}/>
      if neighbor == :june and game.town.knows(:june, :boat) { <BoatingHat/> }
    </g>
  </g>
}

view BoatingHat() {
  <g class="hat inked" transform="rotate(-8 50 28)" fill="#f6dd9a">
    <ellipse cx="50" cy="27" rx="38" ry="7"/>
    <path d="M32 26 q0 -19 18 -19 q18 0 18 19Z"/>
    <path d="M33 20 H67 l1 6 H32Z" fill="#1a5f9c"/>
  </g>
}
