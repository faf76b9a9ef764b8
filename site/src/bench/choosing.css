.pair { display: grid; grid-template-columns: 1fr auto 1fr; gap: 0.6rem; align-items: center }
select { width: 100%; min-width: 0; font-family: var(--font-code) }

.paint-order { display: flex; flex-wrap: wrap; gap: 0.3rem 0.2rem; padding: 0; list-style: none }
li { display: flex; flex-wrap: wrap; align-items: center; max-width: 100%; margin: 0; overflow-wrap: anywhere }
b { color: light-dark(#b97800, var(--seal)); font: 700 1.4rem/1 var(--font-code) }

button { max-width: 18rem; min-height: 0; padding: 0.1rem 0.3rem; border: 1.5px solid transparent; border-radius: 7px }
button:hover { background: var(--muted) }
button[aria-pressed="true"] { border-color: var(--primary) }
