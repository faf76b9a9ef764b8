.explanation {
  display: grid;
  grid-template-columns: repeat(auto-fit, minmax(min(22rem, 100%), 1fr));
  gap: 0.9rem 2rem;
}

.summary, .reasons { display: grid; gap: 0.45rem; align-content: start }
.headline { font: 1.3rem/1.3 var(--font-heading); margin-bottom: 0.15rem }

.trail { display: flex; flex-wrap: wrap; row-gap: 0.25rem; padding: 0; list-style: none; font-size: 0.92rem }
li { margin: 0; white-space: nowrap }
li + li::before { content: "›" / ""; margin-inline: 0.3rem; color: var(--muted-foreground) }
span { display: inline-block; max-width: 17rem; white-space: normal; padding: 0.1rem 0.4rem; border: 1.5px solid transparent; border-radius: 7px }
b { margin-left: 0.15rem; font: 0.86em var(--font-code) }

.rival span { border-color: var(--foreground) }
.won .rival span { background: var(--foreground); color: var(--card) }

/* What comes after the rival was never compared. */
.unheard { color: var(--muted-foreground) }
.unheard b { text-decoration: line-through }
