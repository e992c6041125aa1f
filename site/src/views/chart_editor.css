.editor { display: grid; grid-template-columns: minmax(0, 1fr); gap: 1.25rem 1.75rem }
.canvas { display: grid; grid-template-columns: minmax(0, 1fr); align-content: start; gap: 0.625rem }
