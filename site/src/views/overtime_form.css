.overtime { grid-column: 1 / -1; display: grid; grid-template-columns: minmax(0, 1fr); gap: 1rem 2rem }
h3 { grid-column: 1 / -1; margin-bottom: -0.5rem; font-size: 0.9375rem }
.fields { display: grid; grid-template-columns: minmax(0, 1fr); align-content: start; gap: 0.5rem }
.both { display: grid; grid-template-columns: repeat(2, minmax(0, 1fr)); align-items: end; gap: 0.75rem }
select { width: 100%; min-width: 0 }
.idle { font-size: 0.8125rem }

@media (width >= 58rem) {
  .overtime { grid-template-columns: repeat(3, minmax(0, 1fr)) }
}
