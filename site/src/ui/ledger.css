.ledger { width: 760px; }

/* The names, the waits and "Found it full" have to fit a window that's 320 pixels wide. */
@media (width <= 800px) {
  .ledger { padding-inline: 16px; }
  .ledger :global(:is(th, td):not(:first-child)) { padding-left: 6px; }
  .ledger :global(:is(th, td):not(:last-child)) { padding-right: 6px; }
  .ledger :global(.table-sort) { height: auto; }
  .ledger :global(.table-sort > span) { white-space: normal; text-align: end; }
}

@media (width <= 584px) {
  .scroll-hint { display: block; }
}
