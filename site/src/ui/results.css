h3 { margin: 0 0 4px; font-size: 16px; color: inherit; }
.more { display: none; margin: 0 0 4px; font-size: 12px; color: #82657a; }
.results :global(:is(th, td)) { height: auto; padding-block: 5px; font-size: 13px; }
.results :global(tbody tr:first-child) { font-weight: 700; }

@media (max-width: 800px) {
  .results :global(:is(th, td)) { padding-inline: 6px; }
}

@media (max-width: 740px) {
  .more { display: block; }
}
