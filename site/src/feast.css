.feast { animation: land 500ms cubic-bezier(0.3, 1.5, 0.6, 1) }
.spark { stroke: var(--gold); stroke-width: 7; stroke-linecap: round }
.steam { fill: none; stroke: var(--cream); stroke-width: 9; stroke-linecap: round; opacity: 0.3 }
.hollow { fill: #6b3823; stroke: #c58a3d; stroke-width: 8 }
.bamboo { fill: #e8b771; stroke: #c58a3d; stroke-width: 8; stroke-linejoin: round }
text { fill: #8c2416; font: italic 700 44px var(--font-heading); text-anchor: middle }

@keyframes land {
  from { opacity: 0; scale: 0.4 }
}
