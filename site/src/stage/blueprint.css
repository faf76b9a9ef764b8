svg { display: block; width: 100% }

.bystander { fill: none; stroke: rgb(255 255 255 / 0.2); stroke-dasharray: 3 4 }
.contender { fill: var(--part); fill-opacity: 0.14; stroke: var(--part); stroke-width: 2 }
.overlap { fill: #3d3a7d; stroke: white; stroke-width: 1.5 }

.mark { font: 700 22px var(--font-heading); fill: white; text-anchor: middle; dominant-baseline: central }
.tag {
  font: 700 13px var(--font-code);
  fill: color-mix(in srgb, var(--part) 70%, white);
  stroke: var(--night);
  stroke-width: 3;
  paint-order: stroke;
}

p { height: 2.5rem; text-align: center; font-size: 0.85rem }
