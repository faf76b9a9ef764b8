.suggestions { display: grid; gap: 0.6rem; outline: none }

ul { display: grid; grid-template-columns: repeat(auto-fill, minmax(15rem, 1fr)); gap: 0.35rem; padding: 0; list-style: none }
li { display: flex; flex-direction: column; margin: 0; border: 1px solid var(--border); border-radius: var(--radius); overflow-wrap: anywhere }
li:has(button:hover) { border-color: var(--primary) }

.link { justify-self: start }

li button {
  display: flex;
  flex-direction: column;
  align-items: stretch;
  justify-content: start;
  gap: 0.1rem;
  width: 100%;
  flex: 1;
  padding: 0.35rem 0.65rem;
  border: 0;
  border-radius: var(--radius);
  font-size: 0.93rem;
  text-align: start;
}
li button:hover { background: color-mix(in srgb, var(--primary) 7%, transparent) }

button small { line-height: 1.3; color: var(--muted-foreground); font-size: 0.8rem }
button .clean { color: light-dark(#12703f, #74dba4) }
button .caution { color: light-dark(#8a5200, var(--seal)) }

details { margin: 0; padding: 0 0.65rem 0.35rem; border: 0; color: var(--muted-foreground); font-size: 0.8rem; line-height: 1.3 }
summary { min-height: 1.5rem; padding: 0; font-size: inherit }
