path { stroke-linecap: round; stroke-linejoin: round }
.cart { cursor: pointer }
.glow { pointer-events: none }
.shadow { fill: #0b0818; opacity: 0.55 }
.inside { fill: #8a4a26 }
.poles { stroke: #4a2618; stroke-width: 6 }
.wood { fill: #6b3823 }
.counter { fill: #dca564 }
.wheel { fill: #dca564; stroke: #2b1712; stroke-width: 6 }
.awning { fill: var(--line) }
.stripes { fill: #fff3dc }
.ridge { fill: var(--line-shade) }
.dough { fill: #fff3dc; stroke: #d9b583; stroke-width: 1.8 }
.china { fill: #dcebff; stroke: #7f9fd6; stroke-width: 1.8 }
.face { stroke: #3a2016; stroke-width: 4 }
.smile { fill: none; stroke: #3a2016; stroke-width: 1.6 }

text {
  fill: #ffe6b8;
  font: 700 17px var(--font-heading);
  letter-spacing: 1px;
  text-anchor: middle;
  text-transform: uppercase;
}

.steam { fill: none; stroke: #fff3dc; stroke-width: 3; opacity: 0.45 }
