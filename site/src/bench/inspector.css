.inspector { display: grid; gap: 0.6rem; align-content: start }
.fields, .effects { display: grid; grid-template-columns: 1fr 1fr; gap: 0.35rem 0.6rem }

label { margin: 0; min-width: 0; font: 0.8rem/1.5 var(--font-code); white-space: nowrap }
select, .fields input { width: 100%; min-width: 0; font-family: inherit }
small { grid-column: 1 / -1 }
