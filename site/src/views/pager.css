.pager {
  display: flex;
  align-items: center;
  gap: 8px 20px;
  min-height: 54px;
  scroll-margin-top: 12px;
  padding: 6px 18px;
  border: 1px solid var(--border);
  border-radius: 14px;
  background: var(--card);
  transition: background 0.2s;
}

.pager.alarm { border-color: var(--failure); background: var(--destructive-soft) }

.messages { display: grid; flex: 1; gap: 6px }
p { display: flex; align-items: center; gap: 6px 10px; margin: 0; line-height: 1.35 }
p span { flex: 1 }
p :global(svg), button, label { flex: none }
.latest { color: var(--muted-foreground) }
.incident strong, .incident :global(svg) { color: var(--destructive) }

/* The columns are fixed, so that several faults' figures line up. */
.incident { display: grid; grid-template-columns: minmax(0, 1fr) auto 5.2rem; align-items: center; gap: 4px 12px }
.prices { display: grid; grid-template-columns: repeat(3, 8rem); gap: 4px; margin: 0 }
.prices dt { color: var(--muted-foreground); font-size: 0.75rem; line-height: 1.25 }
.prices dd { margin: 0; font-weight: 650; line-height: 1.35 }
.by-waiting dd, .by-rollback dd { color: var(--ice) }

/* Here the top bar sticks, and its height depends on how it wraps. The pager comes just below it,
   so a margin that no bar could fill takes the page back to its top, where nothing is covered. */
@media (width > 1200px) {
  .pager { scroll-margin-top: 100vh }
}

@media (max-width: 1100px) {
  .messages { gap: 14px }
  .incident { grid-template-columns: auto minmax(0, 1fr); justify-items: start }
  .incident p { grid-column: 1 / -1 }
  .prices { margin-inline-start: 26px }
}

@media (max-width: 700px) {
  .pager { flex-direction: column; align-items: stretch; padding: 10px 12px }
  p { flex-wrap: wrap }
  p span { flex-basis: 100% }

  /* There's room for two lines, so that the page doesn't jump as the news changes. */
  .latest { min-height: 2.7em }

  p :global(svg) { display: none }
  .incident { grid-template-columns: minmax(0, 1fr); gap: 6px }
  .prices { grid-template-columns: minmax(0, 1fr); gap: 2px; width: 100%; max-width: 22rem; margin: 0 }
  .prices div { display: flex; align-items: baseline; justify-content: space-between }
  .prices dt { font-size: inherit }
}
