.team {
  display: grid;
  grid-template-columns: minmax(0, 1fr) 19.5rem;
  gap: 24px;
}

.month, .levers { display: grid; grid-template-columns: minmax(0, 1fr); align-content: start; gap: 12px }
.levers { gap: 16px }
.levers h3 { margin-bottom: 6px }

/* There's room for two lines, so that the chart doesn't jump as the words change. */
.outlook { min-height: 2.8em; color: var(--muted-foreground); font-size: 1em; line-height: 1.4 }
.frozen .headline { color: var(--ice) }

.figures, .burn-rates { display: grid; margin: 0 }
.figures { grid-template-columns: repeat(4, 1fr); gap: 8px }
.burn-rates { grid-template-columns: repeat(3, 1fr) }
dt { color: var(--muted-foreground); font-size: 0.75rem }
dd { margin: 0; font-size: 1.15rem; font-weight: 600 }
.over dd, dd.over { color: var(--failure) }

.targets { display: grid; grid-template-columns: repeat(7, auto); gap: 2px }

.targets button {
  padding: 8px 0;
  border-radius: 6px;
  background: var(--secondary);
  font-size: 0.7rem;
  font-weight: 600;
  text-align: center;
}

.targets button:hover { background: var(--accent) }
.targets .would-freeze { background: var(--ice-soft); color: var(--ice) }
.targets .barred { text-decoration: line-through; cursor: not-allowed }
.targets [aria-pressed="true"] { box-shadow: inset 0 0 0 2px var(--foreground) }

.hint { display: flex; align-items: center; gap: 4px; margin-top: 4px; color: var(--muted-foreground); font-size: 0.75rem }
.bond { align-items: start; color: var(--foreground) }
.bond :global(svg) { flex: none; margin-top: 2px }

@media (max-width: 900px) {
  .team { grid-template-columns: minmax(0, 1fr) }
}

@media (max-width: 700px) {
  .figures { grid-template-columns: repeat(2, 1fr) }
  .targets button { padding-block: 12px }
}

@media (min-width: 1300px) {
  .month { grid-template-columns: minmax(0, 1fr) auto; column-gap: 24px }
  .month > :global(figure) { grid-column: 1 / -1 }
  .figures { grid-template-columns: 7.6rem repeat(3, 5rem); align-content: start }
}
