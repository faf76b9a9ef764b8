.opening {
  display: grid;
  grid-template-columns: minmax(0, 5fr) minmax(0, 7fr);
  gap: 2rem 3.5rem;
  align-items: center;
  max-width: 78rem;
  min-height: min(92vh, 52rem);
  margin-inline: auto;
  padding: 2.5rem var(--gutter);
}

.words { display: grid; gap: 1.4rem }
h1 { font-size: clamp(2.8rem, 6.2vw, 5rem); line-height: 0.98; letter-spacing: -0.025em }
.lede { font: 1.3rem/1.45 var(--font-heading) }

.attempt {
  padding: 0.9rem 1.1rem;
  border: 1px solid var(--border);
  border-radius: var(--radius);
  background: var(--card);
  font-family: var(--font-code);
}
.rule { font-size: 1.1rem }
output { font-weight: 700; color: var(--primary-text) }
.commit { margin-top: 0.3rem; font-size: 0.82rem; color: var(--muted-foreground) }

/* It keeps room for its longest words, so that the buttons hold still. */
.hint { min-height: 3em; color: var(--muted-foreground) }
nav { --gap: 1.5rem }

@media (max-width: 56rem) {
  .opening { grid-template-columns: minmax(0, 1fr); gap: 0.9rem; padding-top: 1.5rem }

  /* The picture comes straight after the buttons, so that both are on the screen. */
  .words { display: contents }
  .hint, nav { order: 1 }
  .lede { font-size: 1.15rem }
}
