<svg xmlns="http://www.w3.org/2000/svg" viewBox="-36 -43 72 72">
  <rect x="-36" y="-43" width="72" height="72" rx="16" fill="#b5332b"/>
  <path fill="#fff3dc" d="M-22 12Q-28 12 -28 6Q-29 -8 -19 -14Q-16 -24 -7 -22Q0 -28 7 -22Q16 -24 19 -14Q29 -8 28 6Q28 12 22 12Z"/>
  <path fill="none" stroke="#35200f" stroke-width="4" stroke-linecap="round" d="M-11 -6v2M11 -6v2M-4 0q4 4 8 0"/>
</svg>
