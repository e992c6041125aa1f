.days { display: grid; grid-template-columns: repeat(4, 1fr); gap: 0.5rem 0.25rem }
.times { display: grid; grid-template-columns: 1fr 1fr; gap: 0.75rem }
