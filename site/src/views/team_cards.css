.team-cards {
  display: grid;
  grid-template-columns: repeat(6, minmax(0, 1fr));
}

.team-card {
  --tone: var(--success-mark);
  display: grid;
  grid-template-columns: minmax(0, 1fr);
  gap: 2px;
  width: auto;
  margin-inline: 5px;
  padding: 8px 10px;
  border: 1px solid var(--border);
  border-radius: 10px;
  background: var(--muted);
  text-align: start;
  transition: background 0.3s, border-color 0.3s;
}

.team-card:hover { border-color: var(--input) }
.team-card.low { --tone: var(--warning-mark) }
.team-card.frozen { --tone: var(--ice); background: var(--ice-soft) }
.team-card[aria-pressed="true"] { border-color: var(--foreground); box-shadow: 0 0 0 1px var(--foreground) }

.line { display: flex; align-items: baseline; justify-content: space-between; gap: 6px }
.target, .burn, .spent { color: var(--muted-foreground); white-space: nowrap }
.spent b { color: var(--foreground); font-size: 1.35rem; font-weight: 650; line-height: 1.2 }
.burn { display: flex; align-items: center; justify-content: end; gap: 2px }
.burn.hot { color: var(--failure); font-weight: 600 }

.gauge { display: grid; grid-template-columns: 1fr 2.9rem; align-items: center; gap: 6px }
.meter { height: 6px; overflow: hidden; border-radius: 3px; background: var(--accent) }
.fill { display: block; height: 100%; background: var(--tone); transition: width 0.2s }

.verdict { display: flex; align-items: center; gap: 4px; color: var(--muted-foreground); font-size: 0.75rem; white-space: nowrap }
.frozen .verdict { color: var(--ice); font-weight: 600 }

@media (max-width: 1000px) {
  .team-cards { grid-template-columns: repeat(3, minmax(0, 1fr)); row-gap: 10px }
}

@media (max-width: 700px) {
  .team-cards { grid-template-columns: repeat(2, minmax(0, 1fr)) }
}
