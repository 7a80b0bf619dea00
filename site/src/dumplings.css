.dumplings { display: block; flex: none; width: var(--dumplings-width); height: auto }
path { fill: #ffffff1f }
.is_earned { fill: var(--cream); stroke: #d9b583; stroke-width: 1.5 }
.face { fill: none; stroke: var(--ink); stroke-width: 3; stroke-linecap: round }
