@import "stet/look";
@palette { color: #d23f73; gray: warm }

:root {
  --radius: 12px;
  --font-size: 14px;
  --font-sans: ui-rounded, "SF Pro Rounded", "Nunito", "Segoe UI", system-ui, sans-serif;
  --font-heading: "Cooper Black", Georgia, serif;
  --cream: #fffaf0;
  --cocoa: #5a3d52;
  --lift: 0 2px 0 #5a3d5226, 0 6px 18px #5a3d521f;

  /* The corner that has the title, which is kept clear of buttons. */
  --corner-top: 12px;
  --corner-width: 400px;
}

@media (max-width: 860px) {
  :root { --corner-width: calc(100vw - 84px); }
}

/* A short window has the controls along its top, so the corner is beside them, or else below. */
@media (568px <= width <= 860px) and (height < 450px) {
  :root { --corner-width: calc(100vw - 280px); }
}

@media (width < 568px) and (height < 450px) {
  :root { --corner-top: 76px; }
}

html, body { height: 100%; overflow: hidden; background: #86cfdd; }
main { position: fixed; inset: 0; color: var(--cocoa); font-variant-numeric: tabular-nums; }
.panel { position: absolute; margin: 0; border-radius: 18px; background: var(--cream); box-shadow: var(--lift); }
.panel p { margin: 0; }
.panel button[aria-pressed=true] { background: var(--cocoa); color: var(--cream); }
.no-gpu { inset: 40% 1rem auto; width: fit-content; margin: auto; padding: 1.5rem; }

/* These are the colors in draw/paint.stet. */
.flavor-strawberry { --flavor: #ff8fab; }
.flavor-blueberry { --flavor: #8fa2f5; }
.flavor-mango { --flavor: #ffb552; }
.flavor-mint { --flavor: #45cdb4; }

.facts { display: flex; justify-content: space-between; gap: 8px; margin: 0; }
.facts dt { font-size: 11px; color: #82657a; }
.facts dd { margin: 0; font-size: 16px; font-weight: 700; white-space: nowrap; }

.toasts { --toasts-inset: auto 12px 72px auto; }

/* In a smaller window, notices would cover buttons there, so the newest shows over the title. */
@media (max-width: 1200px), (max-height: 560px) {
  .toasts { --toasts-inset: var(--corner-top) auto auto 12px; max-width: var(--corner-width); }
  .toast { margin: 0; font-size: 13px; }
  .toast:not(:first-child) { display: none; }
}

/* A tooltip can lie over the next button. */
.floating-panel { pointer-events: none; }

dialog { --background: var(--cream); --card: var(--cream); --row-background: var(--cream); width: 680px; max-width: calc(100vw - 24px); background: var(--cream); color: var(--cocoa); }
