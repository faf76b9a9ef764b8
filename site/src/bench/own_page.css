.own-page {
  --code-min-height: 8rem;
  --code-max-height: 18rem;

  display: grid;
  grid-template-columns: minmax(0, 1fr);
  gap: 0.6rem;
  max-width: none;
  margin-top: 0.6rem;
}

p { font-size: 0.9rem; overflow-wrap: anywhere }
.load-note p { max-height: 8rem; margin-top: 0.4rem; overflow-y: auto }
.caution { color: light-dark(#8a5200, var(--seal)); font-weight: 700 }
