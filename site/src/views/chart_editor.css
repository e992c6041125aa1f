.editor { display: grid; grid-template-columns: minmax(0, 1fr); gap: 1.25rem 1.75rem }
.canvas { display: grid; grid-template-columns: minmax(0, 1fr); align-content: start; gap: 0.625rem }

.brushes { display: flex; flex-wrap: wrap; gap: 0.5rem }
.brush { border: 2px solid var(--paint); border-radius: 2rem; background: none; color: var(--foreground) }
.brush:hover { background: color-mix(in srgb, var(--paint) 30%, transparent) }
.brush[aria-pressed="true"] { border-color: var(--foreground); background: var(--paint) }

@media (width >= 64rem) {
  .editor { grid-template-columns: minmax(0, 1fr) 20.5rem }
}
