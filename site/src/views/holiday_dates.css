.holidays { grid-column: 1 / -1; display: grid; grid-template-columns: minmax(0, 1fr); gap: 0.625rem }

.holiday-dates {
  display: grid;
  grid-template-columns: minmax(0, 1fr);
  gap: 0.5rem;
  padding: 0.5rem;
  border-radius: 0.5rem;
  background: color-mix(in srgb, var(--holiday) 18%, transparent);
}

.months { display: flex; flex-wrap: wrap; gap: 0.375rem }
.month { min-width: 4.25rem; padding: 0.25rem; border-radius: 0.375rem; background: var(--card); font-size: 0.8125rem }
.month b, .calendar small { padding-inline: 0.125rem }
.calendar { display: grid; grid-auto-columns: minmax(0, 2.75rem) }
.calendar small { color: var(--muted-foreground) }

.calendar label {
  display: flex;
  align-items: center;
  gap: 0.1875rem;
  min-height: 1.875rem;
  padding-inline: 0.125rem;
  border-radius: 0.25rem;
  font-size: inherit;
}

.calendar input { margin: 0 }
.calendar label:has(:checked) { background: var(--holiday); font-weight: 600 }
