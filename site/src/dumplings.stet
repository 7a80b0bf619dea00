// A score, as three dumplings of which some have been earned.
pub view Dumplings(earned: Int) {
  <svg class="dumplings" viewBox="0 0 186 44" role="img" aria-label="{earned} of 3 dumplings">
    for i in 0..3 {
      <g transform="translate({31 + 62 * i} 29)"><Dumpling is_earned={i < earned}/></g>
    }
  </svg>
}

pub view Dumpling(is_earned: Bool) {
  <path
    class.is_earned={is_earned}
    d="M-22 12Q-28 12 -28 6Q-29 -8 -19 -14Q-16 -24 -7 -22Q0 -28 7 -22Q16 -24 19 -14Q29 -8 28 6Q28 12 22 12Z"
  />
  if is_earned { <path class="face" d="M-10 -7v2M10 -7v2M-4 -2q4 4 8 0"/> }
}
