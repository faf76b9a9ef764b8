.inspector { display: grid; gap: 0.6rem; align-content: start }
.fields, .effects { display: grid; grid-template-columns: 1fr 1fr; gap: 0.35rem 0.6rem }
.effects { grid-template-columns: auto minmax(0, 1fr); row-gap: 0.2rem; align-items: start }
.effects label { grid-column: 1 }
code { max-height: 6rem; overflow-y: auto; padding: 0; background: none; color: var(--primary-text); font-size: 0.8rem; line-height: 1.5; white-space: pre-wrap; overflow-wrap: anywhere }

label { margin: 0; min-width: 0; font: 0.8rem/1.5 var(--font-code); white-space: nowrap }
select, .fields input { width: 100%; min-width: 0; font-family: inherit }
small { grid-column: 1 / -1 }

/* Its line is kept while it's empty. A note goes as the next control is pressed, which mustn't move. */
.typing-note { grid-column: 1 / -1; min-height: 1.25rem; margin-block: -0.2rem }
.typing-note small { display: block; line-height: 1.25rem }
