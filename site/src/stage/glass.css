/* Cases that nest deeply are fainter, so that their layers show through them all. */
.glass { opacity: calc(var(--tilt) * 4 / max(var(--nesting), 4)); pointer-events: none }

polygon, polyline {
  fill: color-mix(in srgb, var(--seal) 15%, transparent);
  stroke: var(--seal);
  stroke-width: 1.2;
  stroke-linejoin: round;
}
polyline { stroke-opacity: 0.35 }
.floor { stroke-opacity: 0.5 }
.lid { fill: color-mix(in srgb, var(--seal) 9%, transparent) }
