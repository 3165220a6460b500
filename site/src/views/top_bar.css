header {
  position: sticky;
  top: 0;
  z-index: 5;
  display: flex;
  flex-wrap: wrap;
  align-items: center;
  gap: 8px 24px;
  margin-bottom: -6px;
  padding-block: 12px 8px;
  background: var(--sidebar);
}

h1 {
  width: 9.5em;
  font-size: 1.05rem;
  line-height: 1.2;
}

.clock {
  display: grid;
  grid-template-columns: 1fr auto;
  align-items: baseline;
  gap: 4px 8px;
  width: 15.5rem;
  white-space: nowrap;
}

.now { font-size: 1.05rem }
.day { color: var(--muted-foreground) }
progress { grid-column: 1 / -1; width: 100%; height: 4px }

.controls { display: flex; flex-wrap: wrap; align-items: center; gap: 6px }
.play { min-width: 6rem }

.scoreboard { display: flex; gap: 24px; margin: 0 0 0 auto; text-align: end }
dt { color: var(--muted-foreground); font-size: 0.75rem }
dd { margin: 0; font-size: 1.4rem; font-weight: 650; line-height: 1.15 }
.shipped { color: var(--primary-text) }
.disappointed { color: var(--failure) }

@media (max-width: 1150px) {
  header { position: static }
  .controls { order: 1; width: 100% }
}

@media (max-width: 700px) {
  h1, .clock, .scoreboard { width: 100% }
  .scoreboard { text-align: start }
  .play { min-width: 0 }
}
