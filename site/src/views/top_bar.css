header {
  position: sticky;
  top: 0;
  z-index: 5;
  display: flex;
  flex-wrap: wrap;
  align-items: center;
  gap: 8px 24px;
  margin-bottom: -6px;
  padding-block: 12px 8px;
  background: var(--sidebar);
}

h1 {
  width: 9.5em;
  margin: 0;
  font-size: 1.05rem;
  line-height: 1.2;
}

.clock {
  display: grid;
  grid-template-columns: 1fr auto;
  align-items: baseline;
  gap: 4px 8px;
  width: 15.5rem;
  white-space: nowrap;
}

.now { font-size: 1.05rem }
.day { color: var(--muted-foreground) }
progress { grid-column: 1 / -1; width: 100%; height: 4px }

.controls { display: flex; flex-wrap: wrap; align-items: center; gap: 6px }
.play { min-width: 6rem }

.scoreboard { display: flex; gap: 24px; margin: 0 0 0 auto; text-align: end }
dt { color: var(--muted-foreground); font-size: 0.75rem }
dd { margin: 0; font-size: 1.4rem; font-weight: 650; line-height: 1.15 }
.shipped { color: var(--primary-text) }
.disappointed { color: var(--failure) }

.tools { display: flex; margin-inline-start: -10px }

/* On a small screen, the controls stay within reach of a thumb however far the page is scrolled. */
@media (max-width: 1200px) {
  header { position: static }

  .controls {
    position: fixed;
    inset: auto 0 0;
    z-index: 5;
    flex-wrap: nowrap;
    justify-content: center;
    padding: 8px;
    border-top: 1px solid var(--border);
    background: var(--card);
  }
}

@media (max-width: 800px) {
  h1 { flex: 1 1 70%; width: auto }
  .clock, .scoreboard { order: 1; width: 100% }
  .scoreboard { text-align: start }
  .controls { gap: 4px }
  .controls button { min-width: 0; padding-inline: 7px; font-size: 0.8rem }
  .controls .play { min-width: 4.75rem }
}
