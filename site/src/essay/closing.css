footer { padding-bottom: 6rem }

ol { display: grid; gap: 0.6rem; padding-left: 1.5rem; font: clamp(1.1rem, 3.5vw, 1.25rem)/1.5 var(--font-heading) }
li { margin: 0 }
li::marker { color: var(--primary-text); font-weight: 700 }

h3 { margin-top: 1.5rem; padding-top: 1.5rem; border-top: 1px solid var(--border); font-size: 1rem }
.column > .small-print { color: var(--muted-foreground); font: 0.95rem/1.6 var(--font-sans) }
