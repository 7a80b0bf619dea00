/* "Small screens" in style.css rearranges this where there's little room. */

.number-box { display: grid; grid-template-columns: minmax(0, 1fr); gap: 0.5rem; max-width: none }
.tools { flex-wrap: nowrap; align-items: center }
label { font-size: 0.9rem; white-space: nowrap }

input {
  flex: 2;
  min-width: 0;
  height: 2.6rem;
  background: var(--night);
  color: var(--cream);

  /* A phone zooms in on a field whose text is smaller than this. */
  font-size: max(1rem, 16px);
}

p { font-size: 0.9rem }
