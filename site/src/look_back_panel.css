/* This is the panel alone. style.css has what a look back does to the rest of the page, under
   .is_looking_back, and its "Small screens" rearranges the panel where there's little room. */

.stepper { display: grid; grid-template-columns: 1fr 1fr; gap: 0.75rem }

.stepper button {
  height: 2.9rem;
  border: 0;
  background: var(--gold);
  color: var(--ink);
  font: 700 1.25rem var(--font-heading);
  touch-action: manipulation;
}

.look-back {
  display: grid;
  grid-template-columns: minmax(0, 1fr);
  gap: 0.5rem;
  padding: 0.7rem;
  border: 1px solid var(--panel-edge);
  border-radius: var(--radius);
}

p { margin: 0; font-size: 0.9rem; line-height: 1.35 }
.comment { min-height: 3lh }
.tools { flex-wrap: nowrap }
.tools button { padding-inline: 0.3rem }
.summary { color: var(--dim) }
.ways { display: grid; grid-template-columns: 1fr 1fr }

.ways button {
  border: 0;
  border-bottom: 1px solid var(--panel-edge);
  border-radius: 0;
  background: none;
  box-shadow: none;
  color: var(--dim);
}

.ways button[aria-pressed="true"] {
  border-bottom: 3px solid var(--gold);
  color: var(--gold);
  font-weight: 700;
}

ol {
  position: relative;
  max-height: 12.5rem;
  margin: 0;
  padding: 0;
  overflow-y: auto;
  list-style: none;
}

li { margin: 0 }

li button {
  flex-wrap: wrap;
  justify-content: start;
  row-gap: 0;
  width: 100%;
  height: auto;
  min-height: 2.25rem;
  padding: 0 0.5rem;
  border: 2px solid transparent;
  border-radius: 8px;
  background: none;
  box-shadow: none;
  color: var(--cream);
  outline-offset: -4px;
}

li button:hover { background: var(--panel) }
li button.is_slip { background: #5a2230 }
li button[aria-current="step"] { border-color: var(--gold) }
.count { min-width: 2em; color: var(--dim); text-align: right }
.made { min-width: 3.2em; text-align: left }
.cost { display: flex; align-items: center; gap: 0.3rem; margin-left: auto; font-size: 0.85rem }
