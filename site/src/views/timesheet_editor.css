.timesheet {
  --code-min-height: 26rem;
  --code-max-height: 26rem;
  display: grid;
  grid-template-columns: minmax(0, 1fr);
  align-items: start;
  gap: 1rem 1.75rem;
}

.entry { display: block; padding: 0; border: 0; text-align: start }
.reading { font-weight: 600; overflow-wrap: anywhere }
.problems, .guide { display: grid; gap: 0.375rem; margin: 0 }
.guide { padding-left: 1.125rem; color: var(--muted-foreground) }
.guide b { color: var(--foreground); font-weight: 500 }

.problems {
  padding: 0.625rem 0.75rem;
  border-radius: 0.5rem;
  background: var(--destructive-soft);
  list-style: none;
  overflow-wrap: anywhere;
}

.long-shifts { display: grid; gap: 0.375rem; padding: 0.625rem 0.75rem; border-radius: 0.5rem; background: var(--warning-soft) }
.long-shifts ul { max-height: 12rem; margin: 0; padding: 0; overflow-y: auto; list-style: none }

.notice { display: flex; flex-wrap: wrap; gap: 0.5rem; margin: 0; overflow-wrap: anywhere }
.sample { grid-column: 1 / -1 }

@media (width >= 64rem) {
  .timesheet { grid-template-columns: minmax(0, 3fr) minmax(0, 2fr) }
}
