.terms { display: grid; grid-template-columns: repeat(auto-fit, minmax(min(19rem, 100%), 1fr)); align-content: start; gap: 1.25rem 2rem }
section { display: grid; grid-template-columns: minmax(0, 1fr); align-content: start; gap: 0.5rem }
h3 { font-size: 0.9375rem }
.rates { display: grid; grid-template-columns: repeat(2, minmax(0, 1fr)); gap: 0.5rem 0.75rem }
.name { display: flex; align-items: center; gap: 0.375rem }
.swatches { display: flex; gap: 2px }
.pair { display: flex; align-items: center; justify-content: space-between; gap: 0.5rem; font-size: 0.8125rem }
.setback { font-size: 0.8125rem }
