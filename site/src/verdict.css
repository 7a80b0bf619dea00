/* "Small screens" in style.css rearranges this where there's little room. */

.verdict {
  --dumplings-width: 6.5rem;
  padding: 0.8rem 1rem;
  border: 1px solid #74e6c0;
  border-radius: var(--radius);
  background: #14403f;
  animation: rise 350ms ease-out;
}

header { display: flex; align-items: center; justify-content: space-between; gap: 0.5rem }
h2 { margin: 0; color: #a9f5dc; font: 700 1.4rem var(--font-heading) }
p { min-height: 2lh; margin: 0.3rem 0 0.65rem; font-size: 0.9rem; line-height: 1.35 }

@keyframes rise {
  from { opacity: 0; translate: 0 0.5rem }
}
