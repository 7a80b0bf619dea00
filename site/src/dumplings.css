.dumplings { display: block; flex: none; width: var(--dumplings-width); height: auto }
path { fill: #ffffff1f }
.is_earned path { fill: var(--cream) }
.is_earned .face { fill: none; stroke: var(--ink); stroke-width: 3; stroke-linecap: round }
