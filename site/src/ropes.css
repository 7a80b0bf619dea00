path { fill: none; stroke-linejoin: round }
.edge, .outline { stroke: #17122b }
.outline { stroke-linecap: round }
.rope { stroke: var(--line) }
.twine { stroke: var(--line-shade); stroke-linecap: round }
