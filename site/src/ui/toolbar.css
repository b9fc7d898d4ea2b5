.dock { position: absolute; inset: auto 12px 12px; display: grid; justify-items: center; gap: 8px; pointer-events: none; }
.dock > * { position: static; pointer-events: auto; }
.tools { display: flex; gap: 2px; padding: 6px; }
.tools button { font-weight: 700; }
.hint, .news { display: flex; align-items: center; gap: 10px; padding: 8px 16px; font-size: 13px; }
.news { min-height: 40px; padding-block: 4px; }
.news button { flex: none; }
.swatch { flex: none; width: 24px; height: 24px; border-radius: 50%; background: var(--flavor); }
.swatch[aria-current=true] { box-shadow: 0 0 0 2px var(--cream), 0 0 0 4px var(--cocoa); }

/* A wide window has the news over the legend, where it hides no park. */
@media (min-width: 1001px) {
  .dock > .news { position: fixed; left: 12px; bottom: 82px; display: grid; justify-items: start; gap: 6px; width: 240px; padding: 10px 14px; }
}

/* In a small window, the controls on the right reach down this far. */
@media (max-width: 860px) and (450px <= height <= 560px) {
  .hint, .news { margin-right: 64px; }
}

/* A touch screen's buttons are wider, so centered tools would reach the controls. */
@media (860px < width <= 1000px) and (pointer: coarse) {
  .dock { right: 208px; }
}

/* At these widths, they would reach the legend. */
@media (1100px < width <= 1160px) and (pointer: coarse) {
  .dock { left: 254px; right: 208px; }
}

/* The tools have to fit between the legend and the controls, and then across a phone. */
@media (max-width: 1100px) {
  .tools button { gap: 5px; padding-inline: 6px; font-size: 13px; }
}

@media (max-width: 380px) {
  .tools button { gap: 3px; font-size: 12px; }
}
