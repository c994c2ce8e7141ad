import ../story/neighbors { Neighbor }

table backdrop(neighbor: Neighbor) -> Literal {
  :june => "#f6c9b8"
  :teo  => "#bfe0ea"
  :pym  => "#dccdea"
  :walt => "#cfdcb0"
  :rao  => "#f6dd9a"
}

pub view Portrait(of: Neighbor) {
  <svg
    class="portrait"
    viewBox="8 6 84 84"
    aria-hidden="true"
    style.background-color={backdrop(of)}
  >
    <Bust of={of}/>
  </svg>
}

// A head and shoulders, in a square of 100 units.
pub view Bust(of: Neighbor) {
  <g class="bust">
    match of {
      :june => <June/>
      :teo => <Teo/>
      :pym => <Pym/>
      :walt => <Walt/>
      :rao => <Rao/>
    }
  </g>
}

view Figure(skin: Literal, clothes: Literal) {
  <path d="M14 100 q0 -27 27 -29 h18 q27 2 27 29Z" fill={clothes}/>
  <path d="M43 60 v11 q7 9 14 0 v-11" fill={skin}/>
  <ellipse cx="50" cy="45" rx="19" ry="21" fill={skin}/>
  <path d="M42 45 v1.5 M58 45 v1.5" stroke-width="3.4"/>
  <path d="M50 48 l-2 5 h3" fill="none" stroke-width="1.4"/>
}

view June() {
  <path
    d="M29 56 q-10 -6 -4 -15 q-5 -12 7 -16 q4 -12 18 -9 q14 -3 18 9 q12 4 7 16 q6 9 -4 15Z"
    fill="#b9603a"
  />
  <Figure skin="#f5cfae" clothes="#63b0a3"/>
  <path d="M31 41 q0 -19 19 -18 q19 -1 19 18 q-8 -2 -12 -10 q-10 9 -26 10Z" fill="#b9603a"/>
  <path d="M41 70 l9 8 l-12 6 l-4 -11Z M59 70 l-9 8 l12 6 l4 -11Z" fill="#fffcf3"/>
  <path d="M45 58 q5 3 10 0" fill="none" stroke="#b23527"/>
}

view Teo() {
  <Figure skin="#c98f62" clothes="#35618f"/>
  <path
    d="M31 45 q-6 -14 2 -20 l-2 -6 l9 1 l4 -6 l7 5 l9 -3 l2 6 q13 5 7 23 l-5 -11 q-14 4 -28 0Z"
    fill="#2d2420"
  />
  <path d="M46 59 h8 M43 77 v10 M57 77 v10 M38 40 h7 M55 40 h7" fill="none"/>
}

view Pym() {
  <circle cx="50" cy="19" r="9" fill="#f1eef4"/>
  <Figure skin="#f8dcc8" clothes="#69447f"/>
  <path d="M31 44 q-2 -21 19 -21 q21 0 19 21 q-12 -3 -19 -13 q-7 10 -19 13Z" fill="#f1eef4"/>
  <path
    d="M34 42 l14 2 q-1 7 -7 7 q-6 -1 -7 -9Z M66 42 l-14 2 q1 7 7 7 q6 -1 7 -9Z M47 59 q3 -1.5 6 0"
    fill="none"
    stroke-width="1.5"
  />
  <path
    d="M38 74 q12 15 24 0"
    fill="none"
    stroke="#fffcf3"
    stroke-width="4"
    stroke-dasharray="0 4.8"
  />
}

view Walt() {
  <Figure skin="#eebb9a" clothes="#a8483a"/>
  <path
    d="M35 31 q-11 6 -5 20 q6 -7 5 -20Z M65 31 q11 6 5 20 q-6 -7 -5 -20Z M39 61 q2 -9 11 -6 q9 -3 11 6 q-11 -3 -22 0Z"
    fill="#d9d5cc"
  />
  <path d="M34 100 V72 h5 v11 h22 V72 h5 v28Z" fill="#55693c"/>
  <path d="M39 41 l6 -2 M61 41 l-6 -2 M44 33 q6 -2 12 0" fill="none" stroke-width="1.5"/>
}

view Rao() {
  <path d="M26 68 q-5 -49 24 -49 q29 0 24 49Z" fill="#2d2420"/>
  <Figure skin="#b47b52" clothes="#fffcf3"/>
  <path d="M31 46 q-2 -23 19 -23 q21 0 19 23 q-16 -4 -25 -15 q-4 10 -13 15Z" fill="#2d2420"/>
  <path d="M47 27 q8 9 19 13" fill="none" stroke="#c9c5c0"/>
  <path d="M46 59 q4 1.5 8 0" fill="none"/>
  <path
    d="M39 72 q0 14 11 14 q11 0 11 -14 M50 86 v8"
    fill="none"
    stroke="#1a5f9c"
    stroke-width="3"
  />
}

pub view Dot() {
  <g class="bust">
    <path d="M28 56 q-5 -14 3 -24 h38 q8 10 3 24Z" fill="#c9c5c0"/>
    <Figure skin="#f0c4a0" clothes="#d9a441"/>
    <path d="M30 36 q0 -19 20 -19 q20 0 20 19 l9 3 q-26 -3 -49 0Z" fill="#b23527"/>
    <path d="M33 100 V72 h6 v13 h22 V72 h6 v28Z" fill="#35618f"/>
    <path d="M45 59 q6 2 11 -2" fill="none"/>
  </g>
}
