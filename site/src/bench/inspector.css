.inspector { display: grid; gap: 0.6rem; align-content: start }
.fields, .effects { display: grid; grid-template-columns: 1fr 1fr; gap: 0.35rem 0.6rem }

label { margin: 0; min-width: 0; font: 0.8rem/1.5 var(--font-code); white-space: nowrap }
select, .fields input { width: 100%; min-width: 0; font-family: inherit }
small { grid-column: 1 / -1 }

/* Its line is kept while it's empty. A note goes as the next control is pressed, which mustn't move. */
.typing-note { grid-column: 1 / -1; min-height: 1.25rem; margin-block: -0.2rem }
.typing-note small { display: block; line-height: 1.25rem }
