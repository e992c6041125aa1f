.overtime { display: grid; grid-template-columns: minmax(0, 1fr); gap: 0.5rem }
.both { display: grid; grid-template-columns: repeat(2, minmax(0, 1fr)); align-items: end; gap: 0.75rem }
.input { white-space: nowrap }
input, select { width: 100%; min-width: 0 }
.idle { font-size: 0.8125rem }
