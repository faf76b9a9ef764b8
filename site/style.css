@import "stet/look";

@palette { color: #4b3fd6; gray: warm }

:root {
  --font-heading: "Iowan Old Style", Charter, "Palatino Linotype", Georgia, "Liberation Serif", serif;
  --font-code: ui-monospace, "SF Mono", Menlo, Consolas, "Liberation Mono", monospace;
  --font-size: 15px;
  --radius: 10px;
  --gutter: clamp(1rem, 3vw, 2.5rem);
  --paper: light-dark(#faf6ee, #15141c);
  --night: #1a1936;
  --seal: #ffc857;

  background: var(--paper);
}

h1, h2, h3, p, ol, ul, figure { margin: 0 }
code { font-family: var(--font-code) }

/* An element has one color, in the picture and wherever it's named. */
.part-body { --part: #fffaf0 }
.part-header { --part: #5b50e6 }
.part-nav { --part: #b9b4ff }
.part-menu { --part: #5fe0a8 }
.part-main { --part: #eadfc6 }
.part-banner { --part: #ee4866 }
.part-sticker { --part: #ffd84d }
.part-card { --part: #7cc8ff }
.part-glow { --part: #ff9a3d }
.part-tooltip { --part: #ecaaf7 }
.part-chat { --part: #bfe35a }
