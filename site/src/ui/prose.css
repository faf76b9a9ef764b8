code { font-size: 0.86em; white-space: nowrap }

.name { padding: 0; background: none; color: inherit; font-weight: 700 }
.name::before {
  content: "";
  display: inline-block;
  width: 0.72em;
  height: 0.72em;
  margin-inline: 0.1em 0.15em;
  border-radius: 3px;
  background: var(--part);
  box-shadow: 0 0 0 1px rgb(0 0 0 / 0.25);
}
