/* Where the main screen's panels go, in every window. How each one looks is in its own sheet.

   Layout   Window          What changes
   Wide     over 1000 wide  A panel is in each corner, with the tools between the lower two.
   Medium   up to 1000      The legend goes, and the news moves above the tools.
   Narrow   up to 860       The vans shrink to icons, and the controls go down the right side.
   Phone    up to 600       A card spans the bottom of the window.
   Short    narrow, and     The controls go along the top.
            under 450 high

   Each builds on those above it. The size of the tools and the place of the notices come last.
   A selector here has .panel in it so that it outranks the panel's own sheet. */

:root {
  /* The room around a panel: at the window's edge, and beside another panel. */
  --to-edge: 12px;
  --between: 8px;

  --legend-width: 240px;
  --vans-width: 320px;
  --card-width: 340px;

  /* These follow from what's in the panels, so measure them again if that changes. */
  --legend-height: 62px;
  --vans-height: 100px;
  --van-icons-width: 46px;
  --van-icons-height: 156px;

  /* The tools and the controls are bars of buttons, which are larger on a touch screen. */
  --bar-padding: 6px;
  --bar-gap: 2px;
  --mouse-button: 32px;
  --touch-button: 44px;
  --mouse-bar: calc(var(--mouse-button) + 2 * var(--bar-padding));
  --touch-bar: calc(var(--touch-button) + 2 * var(--bar-padding));
  --controls-length: calc(4 * var(--touch-button) + 3 * var(--bar-gap) + 2 * var(--bar-padding));

  /* How far in from the window's edge something has to be, to keep clear of another panel. */
  --above-bar: calc(var(--to-edge) + var(--touch-bar) + 4px);
  --above-legend: calc(var(--to-edge) + var(--legend-height));
  --beside-legend: calc(var(--to-edge) + var(--legend-width) + 2px);
  --beside-controls-row: calc(var(--to-edge) + var(--controls-length) + 2px);
  --beside-controls-column: calc(var(--to-edge) + var(--mouse-bar) + var(--between));
  --beside-van-icons: calc(var(--to-edge) + var(--van-icons-width) + var(--between));
  --below-van-icons: calc(var(--to-edge) + var(--van-icons-height) + var(--between));

  /* A card hangs below the vans, with 44 pixels to spare. */
  --card-top: calc(var(--to-edge) + var(--vans-height) + 44px);

  /* The corner that has the title, which is kept clear of buttons. */
  --corner-top: var(--to-edge);
  --corner-width: 400px;
}

/* ## Wide */

.panel.title { top: var(--corner-top); left: var(--to-edge); max-width: var(--corner-width); }
.panel.fleet { top: var(--to-edge); right: var(--to-edge); width: var(--vans-width); }
.panel.legend { bottom: var(--to-edge); left: var(--to-edge); width: var(--legend-width); }
.panel.controls { bottom: var(--to-edge); right: var(--to-edge); }

/* The dock has the tools, with a hint or the news above them. */
.dock { position: absolute; inset: auto var(--to-edge) var(--to-edge); }
.dock > .panel { position: static; }

.panel.details {
  top: var(--card-top);
  right: var(--to-edge);
  width: var(--card-width);
  max-height: calc(100% - var(--card-top) - var(--above-legend));
}

.panel.on-left { right: auto; left: var(--to-edge); }

/* Only this layout has the news over the legend, where it hides no park. */
@media (width >= 1001px) {
  .panel.news {
    position: fixed;
    bottom: calc(var(--above-legend) + var(--between));
    left: var(--to-edge);
    display: grid;
    justify-items: start;
    gap: 6px;
    width: var(--legend-width);
    padding: 10px 14px;
  }
}

/* ## Medium */

@media (width <= 1000px) {
  .panel.legend { display: none; }
}

/* ## Narrow */

@media (width <= 860px) {
  /* The title ends 4 pixels short of the column on the right. */
  :root { --corner-width: calc(100vw - 2 * var(--to-edge) - var(--touch-bar) - 4px); }

  .panel.title { padding: 6px 12px; }
  .panel.title h1 { font-size: 17px; }
  .panel.title .cones { font-size: 11px; }

  .panel.fleet { width: auto; }
  .panel.fleet .van { padding: 5px; }
  .panel.fleet .van svg { width: 16px; height: 16px; padding: 5px; }
  .panel.fleet .van :is(b, span) { display: none; }

  .panel.controls { top: var(--below-van-icons); bottom: auto; flex-direction: column; }
  .panel.details { right: var(--beside-controls-column); }

  /* At these heights, the controls reach down as far as a hint or the news. */
  @media (450px <= height <= 560px) {
    .panel.hint, .panel.news { margin-right: calc(var(--touch-bar) + var(--between)); }
  }

  /* ## Phone */

  @media (width <= 600px) {
    .panel.details {
      inset: auto var(--beside-controls-column) var(--above-bar) var(--to-edge);
      width: auto;
      max-height: 42%;
    }

    /* On a tall one, the card fits below the controls. */
    @media (height >= 700px) {
      .panel.details { right: var(--to-edge); }
    }
  }

  /* ## Short */

  @media (height < 450px) {
    .panel.controls { top: var(--to-edge); right: var(--beside-van-icons); flex-direction: row; }

    /* The title goes beside the controls if there's room, and otherwise below them. */
    @media (width >= 568px) {
      :root {
        --corner-width: calc(
          100vw - var(--to-edge) - var(--between) - var(--controls-length) - var(--beside-van-icons)
        );
      }
    }

    @media (width < 568px) {
      :root { --corner-top: calc(var(--to-edge) + var(--touch-bar) + var(--between)); }
    }
  }
}

/* ## The tools */

/* They shrink to fit between the legend and the controls, and again to fit across a small phone. */
@media (width <= 1100px) {
  .panel.tools button { gap: 5px; padding-inline: 6px; font-size: 13px; }
}

@media (width <= 380px) {
  .panel.tools button { gap: 3px; font-size: 12px; }
}

/* A touch screen's are wider. If they were centered, they would reach the controls in the medium
   layout, and the legend just above the width where they shrink. */
@media (pointer: coarse) and (860px < width <= 1000px) {
  .dock { right: var(--beside-controls-row); }
}

@media (pointer: coarse) and (1100px < width <= 1160px) {
  .dock { left: var(--beside-legend); right: var(--beside-controls-row); }
}

/* ## Notices */

.toasts { --toasts-inset: auto var(--to-edge) var(--above-bar) auto; }

/* In a smaller window they would cover buttons there, so only the newest shows, over the title. */
@media (width <= 1200px), (height <= 560px) {
  .toasts {
    --toasts-inset: var(--corner-top) auto auto var(--to-edge);
    max-width: var(--corner-width);
  }

  .toast { margin: 0; font-size: 13px; }
  .toast:not(:first-child) { display: none; }
}
