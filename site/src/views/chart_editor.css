.editor { display: grid; grid-template-columns: minmax(0, 1fr); gap: 1.25rem 1.75rem }
.canvas { display: grid; grid-template-columns: minmax(0, 1fr); align-content: start; gap: 0.625rem }

.brushes { display: flex; flex-wrap: wrap; gap: 0.5rem }
.brush { border: 2px solid var(--paint); border-radius: 2rem; background: none; color: var(--foreground) }
.brush:hover { background: color-mix(in srgb, var(--paint) 30%, transparent) }
.brush[aria-pressed="true"] { border-color: var(--foreground); background: var(--paint) }

.holiday-weeks {
  display: flex;
  flex-wrap: wrap;
  align-items: center;
  gap: 0.25rem 1rem;
  max-height: 8rem;
  overflow-y: auto;
  padding: 0.5rem 0.75rem;
  border-radius: 0.5rem;
  background: color-mix(in srgb, var(--holiday) 18%, transparent);
}

@media (width >= 64rem) {
  .editor { grid-template-columns: minmax(0, 1fr) 20.5rem }
}
