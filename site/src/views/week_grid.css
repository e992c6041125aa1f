.week {
  display: grid;
  grid-template-columns: 2.25rem minmax(0, 1fr);
  color: var(--muted-foreground);
  font-size: 0.75rem;
  user-select: none;
}

.ruler { grid-column: 2; display: grid; grid-template-columns: repeat(8, minmax(0, 1fr)) }
.ruler span { padding: 0 0 0.25rem 0.25rem; border-left: 1px solid var(--border) }
.day-names, .hours { grid-row: 2; display: grid; grid-template-rows: repeat(7, 3.625rem) }
.day-names span { padding-top: 0.6875rem; color: var(--foreground); font-weight: 600 }

/* A finger that sets off up or down scrolls the page, and one that sets off sideways paints. */
.hours { position: relative; cursor: crosshair; touch-action: pan-y pinch-zoom }
.marquee { position: absolute; margin-top: -2px; border: 2px solid var(--foreground); border-radius: 5px; pointer-events: none }
.readout { min-height: 1.5em; font-weight: 500 }

.day { display: grid; grid-template-rows: 2.5rem 0.8125rem; gap: 1px; pointer-events: none }

.blocks {
  position: relative;
  border-radius: 4px;
  background: linear-gradient(90deg, var(--border) 1px, transparent 0) 0 0 / calc(100% / 24) 100%, var(--muted);
}

.block {
  container-type: inline-size;
  position: absolute;
  inset-block: 0;
  display: grid;
  place-content: center;
  overflow: hidden;
  border-right: 1px solid var(--card);
  border-radius: 4px;
  color: var(--foreground);
  line-height: 1.15;
  text-align: center;
  white-space: nowrap;
}

.block b, .block small { position: relative; color: inherit }
.block b { font-size: 0.8125rem }
.block small { font-size: 0.6875rem }

@container (width < 4rem) { .block small { display: none } }
@container (width < 2.5rem) { .block b { display: none } }

.crew { display: flex; align-items: start }
.crew span { flex: 1; border-right: 1px solid var(--card) }
.crew span, .legend i { background: color-mix(in srgb, var(--input) 45%, transparent) }
.crew :is(.gain, .loss), .legend :is(.gain, .loss) { min-height: 2px; background: currentColor }

.key { gap: 0.5rem 1rem }
.legend { display: flex; flex-wrap: wrap; gap: 0.25rem 1rem; color: var(--muted-foreground); font-size: 0.75rem }
.legend span { display: inline-flex; align-items: center; gap: 0.375rem }
.legend i { width: 0.75rem; height: 0.75rem; border-radius: 2px }
.legend .hatched { background: repeating-linear-gradient(135deg, var(--input) 0 1px, transparent 1px 3px) }

@media (width < 44rem) {
  .ruler span { font-size: 0.625rem; padding-left: 0.125rem }
  .crew span { border: 0 }
  .readout { min-height: 3em }
}
