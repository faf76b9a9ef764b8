.elements { padding: 0.4rem; border: 1px solid var(--border); border-radius: var(--radius) }

.element { display: flex; gap: 0.35rem; align-items: center; min-width: 0; cursor: grab }
small { overflow: hidden; color: var(--muted-foreground); font-size: 0.78rem; text-overflow: ellipsis; white-space: nowrap }
.seal { display: inline-flex; color: light-dark(#a36a00, var(--seal)); font-size: 0.8rem }

.elements :global([role="treeitem"]:has(.selected)) { background: color-mix(in srgb, var(--primary) 14%, transparent) }

/* A deep tree's levels share the room of six, and a long name wraps once its summary has gone. */
.elements :global([role="treeitem"]) { --level: var(--depth); height: auto; min-height: 1.75rem }
.elements :global([role="treeitem"] > *) { --depth: calc(var(--level) * min(1, 6 / var(--deepest))) }
.element small { flex: 1 1 0 }
.element :global(.name) { line-height: 1.15; margin-block: 0.15rem }

/* The line that shows where a drop will land is indented less too. */
.elements :global([role="treeitem"])::before, .elements :global([role="treeitem"])::after {
  --depth: calc(var(--level) * min(1, 6 / var(--deepest)));
}
