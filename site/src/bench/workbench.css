section { padding-inline: clamp(0.5rem, 1.2vw, 2rem) }
.column { padding-inline: 0.5rem; box-sizing: content-box }

.bench {
  display: grid;
  grid-template:
    "tools tools tools"
    "editing viewing comparing"
    "editing fixing ordering" 1fr
    / 18.5rem minmax(0, 1fr) 20.5rem;
  gap: 0.75rem 1.25rem;
  max-width: 92rem;
  margin: 2rem auto 0;
  padding: 0.75rem 1rem 1rem;
  border: 1px solid var(--border);
  border-radius: 24px;
  background: var(--card);
  outline: none;
  scroll-margin-top: 1rem;
}

.top { grid-area: tools; min-width: 0; padding-bottom: 0.6rem; border-bottom: 1px solid var(--border) }
.tools { display: flex; flex-wrap: wrap; gap: 0.25rem }
.tools [aria-expanded="true"] { background: var(--muted) }

.panel { display: grid; grid-template-columns: minmax(0, 1fr); gap: 0.7rem; align-content: start }
.editing { grid-area: editing }
.viewing { grid-area: viewing }
.comparing { grid-area: comparing }
.fixing { grid-area: fixing }
.ordering { grid-area: ordering }

.bench :global(h3) { font: 700 0.95rem var(--font-sans) }
.bench :global(h3 small) { margin-left: 0.3rem; color: var(--muted-foreground); font-size: 0.8rem; font-weight: 400 }

/* Code stays on one line, unless it's a reader's name or value that no line can hold. */
.panel :global(code) { display: inline-block; max-width: 100%; padding-block: 0; white-space: pre-wrap; overflow-wrap: anywhere }
.panel :global(:is(.trail, .reasons)) { max-height: 22rem; overflow-y: auto }

.keys { margin-top: -0.55rem; font-size: 0.8rem }

@media (max-width: 72rem) {
  .bench {
    grid-template:
      "tools tools"
      "editing viewing"
      "editing comparing"
      "ordering fixing" 1fr
      / 18.5rem minmax(0, 1fr);
  }
}

@media (max-width: 46rem) {
  .bench { display: flex; flex-direction: column; gap: 1.25rem; padding-inline: 0.6rem }
  .editing { order: 1 }
  .tools { gap: 0 }
  .tools :global(button) { padding-inline: 0.35rem }
}

/* On a phone, the picture stays in sight while the controls scroll under it, if that leaves them room. */
@media (max-width: 30rem) and (min-height: 42rem) {
  .viewing:not(.tall) { position: sticky; top: 0; z-index: 1; background: var(--card) }
  .panel:not(.viewing) { isolation: isolate }
  .panel :global(:is(button, input, select, [tabindex])) { scroll-margin-top: 22rem }
}
