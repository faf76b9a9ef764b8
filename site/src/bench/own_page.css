.own-page {
  /* It keeps one height, so that the controls below don't move as its text follows them. */
  --code-min-height: 15rem;
  --code-max-height: 15rem;

  display: grid;
  grid-template-columns: minmax(0, 1fr);
  gap: 0.6rem;
  max-width: none;
  margin-top: 0.6rem;
}

p { font-size: 0.9rem; overflow-wrap: anywhere }
