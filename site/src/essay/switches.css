.switches { display: grid; gap: 0.35rem; padding-inline: 0.2rem }
label { margin: 0; font-size: 1rem; font-weight: 400; cursor: pointer }
