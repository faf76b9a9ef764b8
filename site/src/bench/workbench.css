section { padding-inline: clamp(0.5rem, 1.2vw, 2rem); outline: none }
.column { padding-inline: 0.5rem; box-sizing: content-box }

.bench {
  display: grid;
  grid-template: "tools tools tools" auto "editing viewing comparing" 1fr / 18.5rem minmax(0, 1fr) 22.5rem;
  gap: 0.75rem 1.25rem;
  max-width: 92rem;
  margin: 2rem auto 0;
  padding: 0.75rem 1.25rem 1.25rem;
  border: 1px solid var(--border);
  border-radius: 24px;
  background: var(--card);
}

.tools {
  grid-area: tools;
  display: flex;
  flex-wrap: wrap;
  gap: 0.25rem;
  padding-bottom: 0.6rem;
  border-bottom: 1px solid var(--border);
}

.panel { display: grid; grid-template-columns: minmax(0, 1fr); gap: 0.7rem; align-content: start }
.editing { grid-area: editing }
.viewing { grid-area: viewing }
.comparing { grid-area: comparing }

.bench :global(h3) { font: 700 0.95rem var(--font-sans) }
.bench :global(h3 small) { margin-left: 0.3rem; color: var(--muted-foreground); font-size: 0.8rem; font-weight: 400 }

@media (max-width: 72rem) {
  .bench { grid-template: "tools tools" "editing viewing" auto "editing comparing" 1fr / 18.5rem minmax(0, 1fr) }
}

@media (max-width: 46rem) {
  .bench { grid-template: "tools" "viewing" "comparing" "editing" / minmax(0, 1fr); row-gap: 1.25rem; padding: 0.6rem 0.6rem 1rem }
}
