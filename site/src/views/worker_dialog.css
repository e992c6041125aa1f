.worker { width: 68rem; max-width: calc(100vw - 1rem) }
.worker p, .worker h2, .worker h3 { margin: 0 }
.heading { display: flex; align-items: baseline; gap: 0.25rem 1rem }
.heading h2 { font: 600 1.5rem var(--font-heading); overflow-wrap: anywhere }
.heading button { align-self: start; margin-left: auto }
.payslips { display: grid; grid-template-columns: repeat(auto-fit, minmax(min(26rem, 100%), 1fr)); gap: 1rem }
h3 { font-size: 1rem }
.worker h3 + p { margin-bottom: 0.625rem }

.shift {
  display: grid;
  grid-template-columns: 6.5rem 3.75rem minmax(0, 1fr);
  align-items: center;
  gap: 0.25rem 0.5rem;
  padding-top: 0.625rem;
  border-top: 1px solid var(--border);
}

.when { grid-row: span 2; color: var(--muted-foreground) }
.when b { display: block; color: var(--foreground) }
.shift > small { grid-column: -3; color: var(--muted-foreground) }
.track { position: relative; height: 2.375rem }
.working { grid-column: -2; font-size: 0.8125rem }

.slice {
  container-type: inline-size;
  position: absolute;
  inset-block: 0;
  display: grid;
  place-content: center;
  gap: 0;
  min-width: 2px;
  min-height: 0;
  overflow: hidden;
  padding: 0;
  border-right: 1px solid var(--popover);
  border-radius: 4px;
  font-size: 0.75rem;
  line-height: 1.1;
  text-align: center;
  white-space: nowrap;
}

.slice[aria-pressed="true"] { z-index: 1; outline: 2px solid var(--foreground) }
.slice b, .times { position: relative }
.times { font-size: 0.6875rem }

@container (width < 4.25rem) { .times { display: none } }
@container (width < 2.25rem) { .slice b { display: none } }

@media (width < 44rem) {
  .heading { flex-wrap: wrap }
  .verdict { order: 1; width: 100% }
  .shift { grid-template-columns: 3.5rem minmax(0, 1fr) }
  .when, .working { grid-area: auto / 1 / auto / -1 }
  .when b { display: inline }
}
