/* "Small screens" in style.css rearranges this where there's little room. */

.moves { display: grid; grid-template-columns: 1fr 1fr; gap: 0.75rem }

.move {
  display: grid;
  grid-template: "emblem title" auto "effect effect" auto / auto auto;
  place-content: center;
  gap: 0.3rem 0.6rem;
  height: auto;
  min-height: 6.2rem;
  padding: 0.5rem 1rem;
  border: 0;
  background: var(--gold);
  box-shadow: 0 4px 0 #a86a17;
  color: var(--ink);
  touch-action: manipulation;
  white-space: normal;
}

@media (hover: hover) {
  .move:hover:enabled { background: #ffc968 }
}

.move:active:enabled { box-shadow: 0 1px 0 #a86a17; translate: 0 3px }
.move svg { justify-self: end; width: 2.1rem; height: 2.1rem }

.move path {
  fill: none;
  stroke: currentColor;
  stroke-width: 3.5;
  stroke-linecap: round;
  stroke-linejoin: round;
}

.move b { justify-self: start; font: 700 1.5rem var(--font-heading) }
.move small { grid-area: effect; color: inherit; font-size: 0.82rem; line-height: 1.2 }

.lost {
  position: fixed;
  inset: 0.2rem 0.6rem auto;
  z-index: 1;
  display: flex;
  justify-content: center;
  font-size: 0.9rem;
  text-align: center;
  pointer-events: none;
}

.lost p { padding-block: 0.2rem; border: 1px solid #ff9a85 }
