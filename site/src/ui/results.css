h3 { margin: 0 0 4px; font-size: 16px; color: inherit; }
.results :global(:is(th, td)) { height: auto; padding-block: 5px; font-size: 13px; }
.results :global(tbody tr:first-child) { font-weight: 700; }

@media (width <= 800px) {
  .results :global(:is(th, td)) { padding-inline: 6px; }
}

@media (width <= 740px) {
  .scroll-hint { display: block; }
}
