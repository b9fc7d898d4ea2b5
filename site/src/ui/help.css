/* "Done" has the focus, so if it scrolled with the rest, a small window would open at the end. */
.row { position: sticky; bottom: -24px; margin-bottom: -24px; padding-block: 8px 24px; background: var(--cream); }
