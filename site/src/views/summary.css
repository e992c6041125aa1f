.summary {
  display: grid;
  grid-template-columns: repeat(4, minmax(0, 1fr));
  gap: 1px;
  margin: 0;
  overflow: hidden;
  border: 1px solid var(--border);
  border-radius: 0.875rem;
  background: var(--border);
}

.summary > div { padding: 0.625rem clamp(0.75rem, 2vw, 1.25rem); background: var(--card) }
dt, dd { margin: 0; color: var(--muted-foreground); font-size: 0.8125rem; overflow-wrap: anywhere }
dd.figure { color: var(--foreground); font: 600 clamp(1.25rem, 3vw, 1.625rem) / 1.25 var(--font-heading) }
.figure small { font: 400 0.875rem var(--font-sans) }

@media (width < 44rem) {
  .summary { grid-template-columns: repeat(2, minmax(0, 1fr)) }
}

.badge { margin: -0.25rem 0 -0.25rem 0.5rem }
