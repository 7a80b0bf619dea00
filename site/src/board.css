/* "Small screens" in style.css rearranges this where there's little room. */

.board { --dumplings-width: 2.7rem; display: grid; gap: 0.5rem; margin-top: auto }
header { display: flex; flex-wrap: wrap; column-gap: 0.5rem; align-items: baseline; justify-content: space-between }
h2 { margin: 0; font: 700 1.1rem var(--font-heading) }
.total { color: var(--dim); font-size: 0.85rem }

ol {
  display: grid;
  grid-template-columns: repeat(6, minmax(0, 1fr));
  gap: 0.4rem;
  margin: 0;
  padding: 0;
  list-style: none;
}

li { margin: 0 }

li button {
  flex-direction: column;
  gap: 0.15rem;
  width: 100%;
  height: 3.1rem;
  padding: 0;
  border: 1px solid var(--panel-edge);
  border-radius: 10px;
  background: var(--panel);
  color: var(--cream);
  font: 700 1.05rem/1.2 var(--font-heading);
}

li button:hover { border-color: var(--gold) }
li button[aria-pressed="true"] { border-color: #ff9a85; background: #b5332b }
