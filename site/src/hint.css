/* "Small screens" in style.css rearranges this where there's little room. */

.secret, .hint {
  margin: 0;
  padding: 0.7rem 1rem;
  border: 1px solid var(--panel-edge);
  border-radius: var(--radius);
}

.secret {
  border-style: dashed;
  color: var(--dim);
  font-size: 0.9rem;
  line-height: 1.4;
  text-align: center;
}

.hint {
  display: grid;
  grid-template-columns: minmax(3.5rem, auto) 1fr;
  align-items: center;
  gap: 0.4rem 1rem;
  background: var(--panel);
}

.fraction {
  display: flex;
  align-items: center;
  justify-content: center;
  gap: 0.15em;
  min-height: 2.3em;
  color: var(--gold);
  font: 700 1.65rem/1.1 var(--font-heading);
  font-variant-numeric: lining-nums;
}

.stacked { display: grid; text-align: center }
.stacked > span { padding-inline: 0.15em }
.bottom { border-top: 2px solid }

dl {
  display: grid;
  align-items: baseline;
  grid-template-columns: auto 1fr;
  gap: 0.2rem 0.7rem;
  margin: 0;
}

dt { color: var(--dim) }
dd { margin: 0 }

.trail, .advice { grid-column: 1 / -1; margin: 0; font-size: 0.88rem; line-height: 1.35 }

.trail {
  display: flex;
  flex-wrap: wrap;
  align-items: center;
  gap: 0 0.45rem;
  padding: 0;
  list-style: none;
}

.trail li { display: flex; margin: 0 }
.trail li:last-child { color: var(--gold); font-weight: 700 }
.step { color: var(--dim); font-size: 0.7rem }
.advice { outline: none }
.link { color: var(--gold); font-size: inherit; text-decoration: underline }
