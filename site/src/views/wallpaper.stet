// Pell's Ferry at dusk, as Dot saw it: mostly pipes.

const house_heights = [46, 62, 40, 54, 70, 44, 58, 48, 66, 42, 56, 50, 64, 44]

pub view Wallpaper() {
  <svg viewBox="0 0 1600 900" preserveAspectRatio="xMaxYMax slice" aria-hidden="true">
    <path d="M0 720 Q260 640 560 700 T1120 690 T1600 700 V900 H0Z" fill="#2b6165"/>
    <WaterTower/>
    <rect y="790" width="1600" height="110" fill="#0f2a2f"/>
    <path d="M0 858 H1600" stroke="#a65c30" stroke-width="12"/>
    <path d="M0 855 H1600" stroke="#d98d55" stroke-width="2"/>
    for i, height in house_heights key i {
      <g transform="translate({30 + i * 113} 790)"><House height={height} is_lit={i % 3 != 1}/></g>
    }
  </svg>
}

view House(height: Int, is_lit: Bool) {
  <path d="M0 0 V{-height} l36 -26 l14 10 v-12 h9 v19 l13 9 V0Z" fill="#163a40"/>
  <rect
    x="13"
    y={8 - height}
    width="14"
    height="17"
    fill={if is_lit { "#f6cf7a" } else { "#2b6165" }}
  />
  <rect x="44" y="-27" width="15" height="27" fill="#0f2a2f"/>
  <path
    d="M20 0 V20 q0 10 10 10 h14 q10 0 10 10 V68"
    fill="none"
    stroke="#a65c30"
    stroke-width="6"
  />
  <rect x="43" y="59" width="22" height="18" rx="3" fill="#c9793f"/>
}

view WaterTower() {
  <g transform="translate(1474 790)" fill="#1d484e" stroke="#1d484e">
    <path
      d="M-32 0 L-22 -110 M32 0 L22 -110 M0 0 V-110 M-28 -45 L24 -90 M28 -45 L-24 -90"
      stroke-width="4"
    />
    <path d="M-38 -120 q38 34 76 0 v-38 l-38 -20 l-38 20Z"/>
  </g>
}
