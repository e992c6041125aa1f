.payslip {
  --paint: var(--plain);
  display: flex;
  flex-direction: column;
  min-width: 0;
  padding: 0.75rem;
  border: 1px solid var(--border);
  border-radius: 0.625rem;
}

h3 { margin: 0 0 0.25rem; font-size: 1rem }
.swatch { margin-right: 2px; vertical-align: -1px }
.label { margin-left: 0.25rem }
.total { display: flex; justify-content: space-between; margin: auto 0 0; padding-top: 0.625rem; font-weight: 600 }
.paid-as { display: grid }
