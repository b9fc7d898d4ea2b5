@import "stet/look";
@import "./main_screen.css";
@palette { color: #d23f73; gray: warm }

:root {
  --radius: 12px;
  --font-size: 14px;
  --font-sans: ui-rounded, "SF Pro Rounded", "Nunito", "Segoe UI", system-ui, sans-serif;
  --font-heading: "Cooper Black", Georgia, serif;
  --cream: #fffaf0;
  --cocoa: #5a3d52;
  --lift: 0 2px 0 #5a3d5226, 0 6px 18px #5a3d521f;
}

html, body { height: 100%; overflow: hidden; background: #86cfdd; }
main { position: fixed; inset: 0; color: var(--cocoa); font-variant-numeric: tabular-nums; }
.panel { position: absolute; margin: 0; border-radius: 18px; background: var(--cream); box-shadow: var(--lift); }
.panel p { margin: 0; }
.panel button[aria-pressed=true] { background: var(--cocoa); color: var(--cream); }
.no-gpu { inset: 40% 1rem auto; width: fit-content; margin: auto; padding: 1.5rem; }

/* These are the colors in draw/paint.stet. */
.flavor-strawberry { --flavor: #ff8fab; }
.flavor-blueberry { --flavor: #8fa2f5; }
.flavor-mango { --flavor: #ffb552; }
.flavor-mint { --flavor: #45cdb4; }

.facts { display: flex; justify-content: space-between; gap: 8px; margin: 0; }
.facts dt { font-size: 11px; color: #82657a; }
.facts dd { margin: 0; font-size: 16px; font-weight: 700; white-space: nowrap; }

/* A table's sheet shows this in a window that's too narrow for all of its columns. */
.scroll-hint { display: none; margin: 0 0 4px; font-size: 12px; color: #82657a; }

/* A tooltip can lie over the next button. */
.floating-panel { pointer-events: none; }

dialog { --background: var(--cream); --card: var(--cream); --row-background: var(--cream); width: 680px; max-width: calc(100vw - 24px); background: var(--cream); color: var(--cocoa); }
