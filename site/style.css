@import "stet/look";

@palette { color: #4b3fd6; gray: warm }

:root {
  --font-heading: "Iowan Old Style", Charter, "Palatino Linotype", Georgia, "Liberation Serif", serif;
  --font-code: ui-monospace, "SF Mono", Menlo, Consolas, "Liberation Mono", monospace;
  --font-size: 15px;
  --radius: 10px;
  --gutter: clamp(1rem, 3vw, 2.5rem);
  --paper: light-dark(#faf6ee, #100f0d);
  --night: #1a1936;
  --seal: #ffc857;

  background: var(--paper);
}

h1, h2, h3, p, ol, ul, figure { margin: 0 }
code { font-family: var(--font-code) }

/* An element has one color, in the picture and wherever it's named. */
:where(.layer, .label, .name) { --part: oklch(0.8 0.13 var(--hue)) }
.part-body { --part: #fffaf0 }
.part-header { --part: #5b50e6 }
.part-nav { --part: #b9b4ff }
.part-menu { --part: #5fe0a8 }
.part-main { --part: #eadfc6 }
.part-banner { --part: #ee4866 }
.part-sticker { --part: #ffd84d }
.part-card { --part: #7cc8ff }
.part-glow { --part: #ff9a3d }
.part-tooltip { --part: #ecaaf7 }
.part-chat { --part: #bfe35a }

/* The dark frame of a picture, painted or not. */
.stage {
  display: grid;
  align-content: center;
  container-type: inline-size;
  border-radius: 18px;
  background: radial-gradient(120% 100% at 35% 30%, #2b2960, var(--night) 70%);
  color: #cfcdf0;
  color-scheme: dark;
}

.chapter { padding: 2.5rem var(--gutter) }

/* The essay's running text. */
.column { display: grid; gap: 1rem; max-width: 42rem; margin-inline: auto }
.column > p { font: clamp(1.1rem, 3.5vw, 1.25rem)/1.55 var(--font-heading) }
.column h2 { font: 700 clamp(1.7rem, 6vw, 2.2rem)/1.15 var(--font-heading) }
.numeral { margin-right: 0.2em; color: var(--primary-text) }
