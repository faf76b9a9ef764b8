figure {
  display: grid;
  grid-template: "controls picture" auto "source picture" 1fr / minmax(0, 5fr) minmax(0, 7fr);
  gap: 1rem 1.75rem;
  max-width: 68rem;
  margin: 2rem auto;
  padding: 1.25rem;
  border: 1px solid var(--border);
  border-radius: 24px;
  background: var(--card);
}

.source { grid-area: source; overflow: hidden; border: 1px solid var(--border); border-radius: var(--radius) }
.picture { grid-area: picture; display: grid }
.controls { grid-area: controls; display: grid; gap: 0.75rem; align-content: start; outline: none }
figcaption {
  grid-column: 1 / -1;
  padding: 1rem 0.25rem 0;
  border-top: 1px solid var(--border);
  color: inherit;
  font-size: inherit;
}
figcaption .link { display: flex; margin: 0.4rem 0 0 auto }

.ask { font: 700 1.3rem var(--font-heading) }
.choices { display: grid; grid-template-columns: 1fr 1fr; gap: 0.75rem }
.choices button { height: 3.25rem; border: 1.5px solid var(--primary); background: none; font-size: 1.2rem }
.choices button:hover { background: color-mix(in srgb, var(--primary) 10%, transparent) }

.mark { padding: 0.5rem 0.8rem; border-radius: var(--radius); background: light-dark(#fde8e2, #48262a) }
.mark.right { background: light-dark(#def5e6, #1d3b2d) }

@media (max-width: 52rem) {
  figure {
    display: flex;
    flex-direction: column;
    margin-inline: -0.5rem;
    padding: 0.6rem 0.6rem 1rem;
  }
}

/* On a phone, the answer stays in sight while the controls scroll under it. */
@media (max-width: 30rem) and (min-height: 42rem) {
  figure:has(figcaption) .picture { position: sticky; top: 0; z-index: 1; background: var(--card) }
  .controls, .source { isolation: isolate }
  figure :global(:is(button, input, label, [tabindex])) { scroll-margin-top: 22rem }
}
