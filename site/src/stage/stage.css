svg { display: block; width: 100%; cursor: grab; touch-action: pan-y; user-select: none }
svg:active { cursor: grabbing }

/* A pane the size of the page shows each layer's height, wherever its element lies. */
.sheet {
  fill: rgb(255 255 255 / 0.02);
  stroke: var(--part);
  stroke-opacity: 0.4;
  opacity: var(--tilt);
  pointer-events: none;
}

.tilt {
  display: flex;
  gap: 0.75rem;
  align-items: center;
  justify-content: center;
  height: 2.5rem;
  padding: 0 1rem 0.9rem;
  font-size: 0.85rem;
  color: inherit;
}
.tilt input { width: min(14rem, 55%); accent-color: var(--seal) }
