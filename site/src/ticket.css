/* "Small screens" in style.css rearranges this where there's little room. */

.ticket {
  padding: 0.8rem 1rem 0.6rem;
  border-radius: 6px;
  background: var(--cream);
  color: var(--ink);
}

header { display: flex; align-items: baseline; justify-content: space-between; gap: 1rem }
h2 { margin: 0; font: 700 1.4rem/1.2 var(--font-heading) }

header span {
  color: #a8321f;
  font-size: 0.75rem;
  font-weight: 700;
  letter-spacing: 0.06em;
  text-transform: uppercase;
  white-space: nowrap;
}

p { margin: 0.25rem 0 0.5rem; font-size: 0.95rem; line-height: 1.35 }
.link { color: #a8321f; font-size: inherit; text-decoration: underline }

dl {
  display: flex;
  justify-content: space-between;
  gap: 0.4rem;
  margin: 0;
  padding-top: 0.45rem;
  border-top: 2px dashed #d9bf93;
}

dl > div { display: flex; align-items: baseline; gap: 0.4rem }

/* A name that wrapped as the figures grew would push the move buttons down. */
dt { color: #6d5140; font-size: 0.8rem; white-space: nowrap }

dd {
  margin: 0;
  font: 700 1.25rem var(--font-heading);
  font-variant-numeric: lining-nums tabular-nums;
}
