// The farm behind everything else.

pub view Scenery() {
  <svg
    class="scenery"
    viewBox="0 0 1600 900"
    preserveAspectRatio="xMidYMin slice"
    aria-hidden="true"
  >
    <linearGradient id="sky" x2="0" y2="1">
      <stop offset="0" stop-color="#a5def5"/>
      <stop offset="1" stop-color="#f4f9e4"/>
    </linearGradient>
    <rect width="1600" height="300" fill="url(#sky)"/>
    <circle cx="250" cy="190" r="92" fill="#fff3b8" opacity="0.6"/>
    <circle cx="250" cy="190" r="62" fill="#ffe27a"/>
    for (x, y) in [(60, 130), (560, 60), (1080, 85), (1480, 120)] key x {
      <path
        d="M{x} {y}a22 22 0 0 1 14 -38a34 34 0 0 1 64 -6a24 24 0 0 1 22 44z"
        fill="white"
        opacity="0.85"
      />
    }
    <path d="M0 210Q200 170 460 215T960 205T1600 185V900H0Z" fill="#c3e39a"/>
    <Barn/>
    <path d="M0 250Q380 215 800 250T1600 225V900H0Z" fill="#b0da7f"/>
    <path d="M0 305H1600M0 330H1600" stroke="#f3ecd6" stroke-width="9"/>
    for post in 0..27 {
      <path d="M{post * 60 + 10} 356v-66l9 -12l9 12v66z" fill="#fffaf0"/>
    }
    <path d="M0 350Q400 335 800 348T1600 345V900H0Z" fill="#9fd06c"/>
    for tuft in 0..46 {
      <Tuft x={tuft * 611 % 1600} y={390 + tuft * 11} has_daisy={tuft % 3 == 0}/>
    }
  </svg>
}

view Barn() {
  <g transform="translate(1330 110)" stroke="#fffaf0" stroke-width="5">
    <path d="M0 112V50L22 14L60 0L98 14L120 50V112Z" fill="#d9603f"/>
    <path d="M36 112V62H84V112M36 62L84 112M84 62L36 112" fill="none"/>
    <circle cx="60" cy="34" r="9" fill="#8c3a24"/>
  </g>
}

view Tuft(x: Int, y: Int, has_daisy: Bool) {
  <g transform="translate({x} {y})">
    <path d="M-5 0L-11 -13M0 0V-19M5 0L11 -13" stroke="#82ba52" stroke-width="4"/>
    if has_daisy {
      for petal in 0..5 {
        <circle cy="-31" r="5" fill="white" transform="rotate({petal * 72} 0 -24)"/>
      }
      <circle cy="-24" r="4.5" fill="#ffcf3f"/>
    }
  </g>
}
