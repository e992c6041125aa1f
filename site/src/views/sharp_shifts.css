.question { display: flex; flex-wrap: wrap; align-items: center; gap: 0.5rem; font-weight: 500 }
.question select { width: auto }
.question .input { width: 6rem }
.question input { width: 100%; min-width: 0 }
.swing { display: inline-flex; flex-wrap: wrap; align-items: center; justify-content: end; gap: 0 0.75rem }
.mild .words, .mild .words :global(span) { color: var(--muted-foreground); font-weight: 400 }
.mild .bars { opacity: 0.5 }
.bars { flex: none; width: 6.25rem; height: 1.75rem }
.bars path { stroke: var(--input); stroke-width: 0.75 }
.bars rect { fill: currentColor }
