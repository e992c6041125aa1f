@import "stet/look";

@palette { color: #4450c4; gray: warm }

:root {
  --font-heading: "Iowan Old Style", Charter, Georgia, "Liberation Serif", serif;
  --paper: light-dark(#f6f3ec, #151412);
  --night: light-dark(#a9b3f5, #4752b8);
  --weekend: light-dark(#f8cd73, #8a6010);
  --holiday: light-dark(#f5a8cd, #a03a6e);
  --overtime: light-dark(#86d6dc, #14707a);
  --overtime-2: light-dark(#b4dd7f, #4a7015);
  --plain: light-dark(#e6e2d8, #3a3833);
  --gain: light-dark(#12794a, #5fd39a);
  --loss: light-dark(#c0341d, #ff9580);
}

body { background: var(--paper); font-variant-numeric: tabular-nums }

.page {
  display: grid;
  grid-template-columns: minmax(0, 1fr);
  gap: 1rem;
  max-width: 88rem;
  margin-inline: auto;
  padding: 1.25rem clamp(0.5rem, 2.5vw, 2rem) 3rem;
}

.panel {
  display: grid;
  grid-template-columns: minmax(0, 1fr);
  align-content: start;
  gap: 0.875rem;
  padding: clamp(0.75rem, 2vw, 1.25rem);
  border: 1px solid var(--border);
  border-radius: 0.875rem;
  background: var(--card);
}

.panel p { margin: 0 }

/* Whatever stands for a premium takes its color from one of these. */
.premium-night { --paint: var(--night) }
.premium-weekend { --paint: var(--weekend) }
.premium-holiday { --paint: var(--holiday) }
.premium-overtime { --paint: var(--overtime) }
.premium-overtime_2 { --paint: var(--overtime-2) }

.gain { color: var(--gain) }
.loss { color: var(--loss) }

.swatch { display: inline-block; flex: none; width: 0.75rem; height: 0.75rem; border-radius: 3px; background: var(--paint) }

.panel tr { --row-background: var(--card) }
.panel [role="tablist"] { flex-wrap: wrap; row-gap: 0; margin-top: -0.375rem }
.panel [role="tab"] { font-size: 1rem; font-weight: 600 }
.panel .segmented [aria-pressed="true"] { background: var(--foreground); color: var(--card) }

@media (width < 44rem) {
  .panel [role="tab"] { font-size: 0.875rem }
}

.input:has(:invalid) { border-color: var(--loss); outline-color: var(--loss) }
