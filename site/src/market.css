.joints { fill: none; stroke: #17122b; stroke-width: 2; opacity: 0.28 }
.curb { stroke: #4a3a72; stroke-width: 6 }
.chalk { opacity: 0.4 }

.chalk path {
  fill: none;
  stroke: var(--cream);
  stroke-width: 4;
  stroke-linecap: round;
  stroke-linejoin: round;
}

.chalk text {
  fill: var(--cream);
  font: italic 30px var(--font-heading);
  letter-spacing: 2px;
  text-anchor: middle;
}

.lanterns {
  position: absolute;
  inset: 0 0 auto;
  width: 100%;
  height: var(--lanterns-height);
  pointer-events: none;
}

.cord { fill: none; stroke: #5b4a80; stroke-width: 1.5 }
.lantern { fill: #f2543f; stroke: #ffab6b }
.lantern.is_gold { fill: #f7b548; stroke: #fff0b8 }
.lantern path { stroke: #c58a3d; stroke-width: 2.5; stroke-linecap: round }
