path { fill: none; stroke-linejoin: round }
.edge { stroke: #17122b }
.rope { stroke: var(--line) }
.twine { stroke: var(--line-shade); stroke-linecap: round }
