.map, canvas { position: absolute; inset: 0; width: 100%; height: 100%; overflow: clip; }
.map { touch-action: none; user-select: none; }
canvas { cursor: grab; }

.label {
  position: absolute;
  translate: -50% -4px;
  display: grid;
  grid-template-columns: auto auto;
  gap: 0 8px;
  width: auto;
  padding: 3px 11px 4px;
  border-radius: 13px;
  background: var(--cream);
  box-shadow: var(--lift);
  font-size: 12px;
  line-height: 1.2;
  white-space: nowrap;
}

.label.above { translate: -50% calc(4px - 100%); }
.label small { grid-column: span 2; font-size: 11px; text-align: center; color: #82657a; }
.count { display: flex; align-items: center; gap: 2px; min-width: 2.5em; }
.count :global(svg) { width: 11px; height: 11px; }

.has-tool canvas { cursor: crosshair; }
.has-tool .label { pointer-events: none; opacity: 0.85; }

.is-far .label { padding: 1px 6px; font-size: 9px; }
.is-far .label small, .is-far .count { display: none; }
