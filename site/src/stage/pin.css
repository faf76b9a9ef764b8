.pin { opacity: var(--tilt); pointer-events: none }

line { stroke: white; stroke-width: 2; stroke-dasharray: 4 3 }
ellipse { fill: var(--night); stroke: white; stroke-width: 1.5 }
