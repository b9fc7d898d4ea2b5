.dock { display: grid; justify-items: center; gap: var(--between); pointer-events: none; }
.dock > * { pointer-events: auto; }
.tools { display: flex; gap: var(--bar-gap); padding: var(--bar-padding); }
.tools button { font-weight: 700; }
.hint, .news { display: flex; align-items: center; gap: 10px; padding: 8px 16px; font-size: 13px; }
.news { min-height: 40px; padding-block: 4px; }
.news button { flex: none; }
.swatch { flex: none; width: 24px; height: 24px; border-radius: 50%; background: var(--flavor); }
.swatch[aria-current=true] { box-shadow: 0 0 0 2px var(--cream), 0 0 0 4px var(--cocoa); }
