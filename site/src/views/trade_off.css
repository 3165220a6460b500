.trade-off {
  display: grid;
  grid-template-columns: minmax(0, 1fr) minmax(0, 36rem);
  align-items: start;
  gap: 8px 28px;
}

hgroup { grid-column: 1 / -1 }
.copies, .verdict { max-width: none; color: var(--muted-foreground); font-size: 1em }
.verdict { min-height: 1.5em; color: var(--foreground) }
.empty { align-self: stretch; align-content: center }

.yours { color: var(--primary-text); font-weight: 650 }
.standings :global(tr:has(.yours)) { --row-background: var(--selected) }
.standings :global(td) { height: auto; padding-block: 6px }

@media (max-width: 1150px) {
  .trade-off { grid-template-columns: minmax(0, 1fr) }
}

@media (max-width: 700px) {
  .standings :global(:is(th, td)) { padding-inline: 4px; font-size: 0.8rem }
  .standings :global(:is(th, td):nth-child(4)) { display: none }
}
