.dock { position: absolute; inset: auto 12px 12px; display: grid; justify-items: center; gap: 8px; pointer-events: none; }
.dock > * { position: static; pointer-events: auto; }
.tools { display: flex; gap: 2px; padding: 6px; }
.tools button { font-weight: 700; }
.hint, .news { display: flex; align-items: center; gap: 10px; padding: 8px 16px; font-size: 13px; }
.news { min-height: 40px; padding-block: 4px; }
.news:has(button) { padding-right: 6px; }
.news button { flex: none; }
.swatch { flex: none; width: 24px; height: 24px; border-radius: 50%; background: var(--flavor); }
.swatch[aria-current=true] { box-shadow: 0 0 0 2px var(--cream), 0 0 0 4px var(--cocoa); }

@media (min-width: 1150px) {
  .dock > .news { position: fixed; top: 12px; left: 50%; translate: -50%; width: max-content; max-width: calc(100vw - 730px); }
}
