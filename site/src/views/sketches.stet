// Pictures for the object's front. Each fills a square of one unit, which its caller stretches.
import ../rules/design { Sketch }

pub view Picture(sketch: Sketch) {
  <g class="sketch" transform="scale(0.01)" stroke-linecap="round" stroke-linejoin="round">
    match sketch {
      :plain => {}
      :clock => <Clock/>
      :painting => <Painting/>
      :relief => <Relief/>
      :beetle => <Beetle/>
    }
  </g>
}

view Clock() {
  <rect width="100" height="100" fill="#5d3424"/>
  <path d="M0 4H100M0 93H100M14 88V24Q50 -2 86 24V88Z" fill="none" stroke="#d9b35b"/>
  <g transform="translate(50 39) scale(1 0.656)">
    <circle r="28" fill="#fbf6e6" stroke="#d9b35b" stroke-width="4"/>
    for hour in 0..12 {
      <path d="M0 -19V-23" transform="rotate({hour * 30})" stroke="#2b2118" stroke-width="1.5"/>
    }
    <path d="M-11 -8L0 0L15 -12" fill="none" stroke="#2b2118" stroke-width="2"/>
  </g>
  <rect x="36" y="66" width="28" height="16" fill="#2b1810"/>
  <path d="M50 66V75" stroke="#d9b35b"/>
  <ellipse cx="50" cy="76" rx="5.5" ry="3.6" fill="#d9b35b"/>
}

view Painting() {
  <rect width="100" height="100" fill="#c79b3f"/>
  <rect x="4" y="3" width="92" height="94" fill="none" stroke="#8d6a22" stroke-width="0.7"/>
  <rect x="9" y="7" width="82" height="86" fill="#c4dbe0"/>
  <ellipse cx="66" cy="30" rx="9" ry="7" fill="#fbefc0"/>
  <path d="M9 58L32 34L52 56L66 46L91 62V93H9Z" fill="#7b8fa3"/>
  <path d="M9 70Q35 58 55 70T91 70V93H9Z" fill="#55744a"/>
}

view Relief() {
  <rect width="100" height="100" fill="#d8cfba"/>
  <g fill="none" stroke="#8f8468" stroke-width="1.6">
    <rect x="19" y="11" width="62" height="78"/>
    <path d="M50 84V22"/>
    for row in 0..5 {
      <path d="M50 {36 + row * 11}q-8 -12 -23 -10q8 11 23 10q8 -12 23 -10q-8 11 -23 10"/>
    }
  </g>
}

view Beetle() {
  <rect width="100" height="100" fill="#3d2d24"/>
  <rect x="17" y="20" width="66" height="60" fill="#f6f0df"/>
  <path
    d="M38 38L62 62M62 38L38 62M36 51H64M49 34L45 26M51 34L55 26"
    stroke="#20302a"
    stroke-width="1.2"
  />
  <ellipse cx="50" cy="39" rx="4.5" ry="6" fill="#1d5c4a"/>
  <ellipse cx="50" cy="56" rx="7.5" ry="14" fill="#23866a"/>
  <path d="M50 43V70" stroke="#20302a" stroke-width="0.6"/>
}
