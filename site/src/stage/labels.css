/* They fade in during the second half of the tilt, once the page has made room. */
.labels { opacity: calc(var(--tilt) * 2.5 - 1.5) }
.faded { pointer-events: none }

line { stroke: var(--part); stroke-opacity: 0.5 }
circle { fill: var(--part) }
.bracket { fill: none; stroke: var(--seal) }

text { --size: 14px; font: min(var(--size), var(--largest) * 1px) var(--font-code); fill: #cfcdf0; dominant-baseline: central }
.compared text { fill: white; font-weight: 700 }
.compared circle { stroke: white; stroke-width: 2 }
tspan { fill: #a9a7cf }
.long { font-size: 0.78em }
.sealed { fill: var(--seal) }

@container (max-width: 35rem) {
  text { --size: 16px; font-family: var(--font-sans) }

  /* A reader's name may be all wide letters. */
  .own text { font-family: var(--font-code) }
}

@container (max-width: 26rem) {
  text { --size: 19px }
}
