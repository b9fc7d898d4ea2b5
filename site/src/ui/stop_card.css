fieldset { display: grid; gap: 4px; margin: 0; padding: 0; border: 0; }
legend { margin-bottom: 4px; padding: 0; font-size: inherit; font-weight: 700; }
.callers { grid-template-columns: 1fr 1fr; }
.callers input { accent-color: var(--flavor); --primary: var(--flavor); }
.quota { display: grid; grid-template-columns: 1fr 2em; gap: 8px; align-items: center; padding-left: 24px; }
