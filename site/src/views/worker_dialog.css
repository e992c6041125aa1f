.worker { width: 68rem; max-width: calc(100vw - 1rem) }
.worker p, .worker h2, .worker h3 { margin: 0 }
.heading { display: flex; align-items: baseline; gap: 0.25rem 1rem }
.heading h2 { font: 600 1.5rem var(--font-heading); overflow-wrap: anywhere }
.heading button { align-self: start; margin-left: auto }
.payslips { display: grid; grid-template-columns: repeat(auto-fit, minmax(min(26rem, 100%), 1fr)); gap: 1rem }
h3 { font-size: 1rem }
.worker h3 + p { margin-bottom: 0.625rem }

.shift {
  display: grid;
  grid-template-columns: minmax(10.5rem, max-content) minmax(0, 1fr);
  align-items: center;
  gap: 0.25rem 0.75rem;
  padding-top: 0.625rem;
  border-top: 1px solid var(--border);
}

.shift > header { grid-column: 1 / -1; display: flex; flex-wrap: wrap; align-items: baseline; gap: 0 0.75rem }
.when { min-width: 10.5rem }
.when, .shift small { color: var(--muted-foreground); font-weight: 400 }
.when b { color: var(--foreground) }
.change, .pay b { font-weight: 600; white-space: nowrap }
.pay { display: flex; align-items: baseline; justify-content: space-between; gap: 0 0.5rem }
.track { position: relative; height: 2.375rem }
.working { grid-column: -2; font-size: 0.8125rem }

.slice {
  container-type: inline-size;
  position: absolute;
  inset-block: 0;
  display: grid;
  place-content: center;
  gap: 0;
  min-width: 2px;
  min-height: 0;
  overflow: hidden;
  padding: 0;
  border-right: 1px solid var(--popover);
  border-radius: 4px;
  font-size: 0.75rem;
  line-height: 1.1;
  text-align: center;
  white-space: nowrap;
}

.slice[aria-pressed="true"] { z-index: 1; outline: 2px solid var(--foreground) }
.slice b, .times { position: relative }
.times { font-size: 0.6875rem }

@container (width < 4.25rem) { .times { display: none } }
@container (width < 2.25rem) { .slice b { display: none } }

@media (width < 44rem) {
  .heading { flex-wrap: wrap }
  .verdict { order: 1; width: 100% }
  .shift { grid-template-columns: minmax(0, 1fr) }
  .shift > header { justify-content: space-between }
  .when { min-width: 0 }
}
