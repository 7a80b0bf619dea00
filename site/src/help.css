/* "Small screens" in style.css rearranges this where there's little room. */

.help {
  width: min(36rem, 100vw - 1.5rem);
  border: 1px solid var(--panel-edge);
  background: var(--panel);
  color: var(--cream);
  font-size: 0.95rem;
  line-height: 1.45;
}

h2, h3 { color: var(--gold); font-family: var(--font-heading); font-weight: 700; outline: none }
h2 { font-size: 1.5rem }
h3 { font-size: 1.15rem }
.keys { display: grid; grid-template-columns: 1fr 1fr; gap: 0 1.5rem }
