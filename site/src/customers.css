path { stroke-linecap: round }
.customer, .hand { animation: arrive 250ms }
.shadow { fill: #0b0818; opacity: 0.45 }
.legs { stroke: #120d22; stroke-width: 5 }
.coat { fill: var(--line-shade) }
.arm { stroke: var(--line-shade) }
.hand { stroke: #17122b; stroke-width: 1 }
.features { fill: none; stroke: #2a1712; stroke-width: 2 }

.is_happy { animation: cheer 420ms 2 }

@keyframes cheer {
  50% { translate: 0 -12px }
}

@keyframes arrive {
  from { opacity: 0 }
}
