// The scenery of the night market.

const lantern_count = 21

pub view Ground() {
  <defs>
    <radialGradient id="lamplight">
      <stop offset="0.2" stop-color="#ffb454" stop-opacity="0.4"/>
      <stop offset="1" stop-color="#ffb454" stop-opacity="0"/>
    </radialGradient>
    <radialGradient id="pool" r="0.7">
      <stop offset="0" stop-color="#413264"/>
      <stop offset="1" stop-color="#261d47"/>
    </radialGradient>
    <pattern id="paving" width="96" height="64" patternUnits="userSpaceOnUse">
      <path class="joints" d="M0 1H96M0 33H96M1 1V33M49 33V65"/>
    </pattern>
  </defs>
  <rect x="-490" y="-490" width="980" height="980" rx="70" fill="url(#pool)"/>
  <rect class="curb" x="-490" y="-490" width="980" height="980" rx="70" fill="url(#paving)"/>
}

// Arrows are chalked on the ground, to show where the carts on each side will go.
pub view Chalk() {
  <g class="chalk">
    <path d="M-420 150Q-462 0 -420 -150M-446 -130L-420 -150L-408 -119"/>
    <text transform="translate(-452 0) rotate(-90)">"rotate"</text>
    <path d="M420 150Q462 0 420 -150M446 -130L420 -150L408 -119M446 130L420 150L408 119"/>
    <text transform="translate(452 0) rotate(90)">"twist"</text>
  </g>
}

// Lanterns hang in swags of three across the top of the page.
pub view Lanterns() {
  <svg
    class="lanterns"
    viewBox="0 0 2520 80"
    preserveAspectRatio="xMidYMin slice"
    aria-hidden="true"
  >
    <path class="cord" d="M0 0{"q180 52 360 0".repeat(lantern_count / 3)}"/>
    for i in 0..lantern_count {
      <g transform="translate({60 + 120 * i} {if i % 3 == 1 { 26 } else { 14 }})">
        <circle cy="20" r="36" fill="url(#lamplight)"/>
        <g class="lantern" class.is_gold={i % 2 == 1}>
          <ellipse cy="20" rx="16" ry="14"/>
          <ellipse cy="20" rx="8" ry="14"/>
          <path d="M0 0V5M-5 6H5M-5 34H5M0 34V44"/>
        </g>
      </g>
    }
  </svg>
}
