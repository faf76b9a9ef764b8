.box { fill: var(--part); stroke: rgb(0 0 0 / 0.18); stroke-width: 1 }

text { font: 12px var(--font-sans); fill: #1c1b33 }
.bold { font-weight: 700 }
.title { font-size: 18px; font-weight: 800 }
.headline { font: 700 28px var(--font-heading) }
.white { fill: white }
.selector { font: 700 12px var(--font-code) }
