.compare-parks { width: 760px; }

/* The names, the waits and "Found it full" have to fit a window that's 320 pixels wide. */
@media (width <= 800px) {
  .compare-parks { padding-inline: 16px; }
  .compare-parks :global(:is(th, td):not(:first-child)) { padding-left: 6px; }
  .compare-parks :global(:is(th, td):not(:last-child)) { padding-right: 6px; }
  .compare-parks :global(.table-sort) { height: auto; }
  .compare-parks :global(.table-sort > span) { white-space: normal; text-align: end; }
}

@media (width <= 584px) {
  .scroll-hint { display: block; }
}
