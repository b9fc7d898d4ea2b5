.comparison { display: grid; gap: 8px; margin-top: 16px; }
h3 { margin: 0; font-size: 16px; color: inherit; }
.choose { display: flex; flex-wrap: wrap; align-items: center; gap: 6px; font-size: 13px; }
.choose select { width: auto; }

.island { display: grid; grid-template-columns: repeat(auto-fit, minmax(200px, 1fr)); gap: 8px; margin: 0; }
.island > div { display: flex; flex-wrap: wrap; align-items: center; gap: 0 10px; padding: 8px 12px; border-radius: 14px; background: #5a3d520f; }
.island dt { width: 100%; font-size: 12px; color: #74576c; }
.island dd { margin: 0; font-size: 16px; font-weight: 700; }

.change { display: inline-flex; align-items: center; gap: 2px; font-size: 12px; font-weight: 700; white-space: nowrap; }
.down { color: #0d7361; }
.up { color: #b3264f; }

.group { padding: 8px 12px 10px; border-radius: 14px; background: white; box-shadow: inset 0 0 0 1px #5a3d521a; }
.gained { --tone: #0d7361; background: #eafaf2; }
.paid { --tone: #b3264f; background: #ffeef1; }
h4 { display: flex; justify-content: space-between; align-items: baseline; gap: 8px; margin: 0 0 4px; font-size: 14px; color: var(--tone, inherit); }
small { font-size: 11px; font-weight: 400; color: #74576c; white-space: nowrap; }
ul { display: grid; gap: 8px; margin: 0; padding: 0; list-style: none; }

.pair { display: grid; grid-template-columns: 170px minmax(0, 1fr); align-items: center; margin: 0; font-size: 13px; line-height: 17px; }
.park { grid-row: span 2; display: grid; justify-items: start; }
.line { grid-column: 2; display: grid; grid-template-columns: 48px minmax(0, 1fr); align-items: center; }

/* The longest bar fills its track, and its number goes in the margin. */
.track { display: flex; align-items: center; gap: 5px; margin-right: 42px; }
.bar { flex: none; height: 13px; border-radius: 2px 7px 7px 2px; box-shadow: inset 0 0 0 1px #5a3d5259; }
.figure { flex: none; font-size: 12px; font-weight: 700; }

/* The older plan's bar is the slimmer one. */
.line:not(:last-child) .bar { height: 7px; }
.line:not(:last-child) .figure { font-weight: 400; }

@media (width <= 600px) {
  .pair { display: block; }
  .park { display: flex; flex-wrap: wrap; justify-content: space-between; column-gap: 8px; }
}
