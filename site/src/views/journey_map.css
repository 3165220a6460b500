.map {
  --muted: #1a1f33;
  --accent: #2c3350;
  --border: #262c45;
  display: grid;
  grid-template-columns: 10.5rem minmax(0, 1fr);
  column-gap: 12px;
  padding-block: 12px 16px;
  background: #10131f;
  color: var(--foreground);
}

.sign_in { --line: #a5a8ff }
.payment { --line: #4fd8b8 }
.card_request { --line: #f2c879 }

.lines { display: grid; grid-template-rows: 23px repeat(3, 38px) }
.hour, .counts, .key { color: var(--muted-foreground); font-size: 0.75rem }
.line-label { display: grid; align-content: center; line-height: 1.2 }
.line-label strong { color: var(--line) }

.map > svg { width: 100%; overflow: visible }
.track { stroke: var(--line); stroke-width: 4; stroke-linecap: round; opacity: 0.28 }

.station { overflow: visible }
.station rect { fill: #1c2136; stroke: #c9cee6; stroke-width: 2; transition: stroke 0.2s, fill 0.2s }
.name { fill: var(--foreground); font-size: 0.8rem; font-weight: 600; text-anchor: middle }
.chute { stroke: #4a5170; stroke-dasharray: 2 4 }
.charged { fill: var(--failure); font-size: 0.75rem }

.faulty rect { fill: #4a1522; stroke: var(--failure); filter: drop-shadow(0 0 8px var(--failure)) }
.faulty .name { fill: var(--failure) }
.faulty .chute { stroke: var(--failure) }
.faulty .charged { font-weight: 700 }

.dot { fill: var(--line) }
.dot.failed { fill: var(--failure) }

.key { display: grid; align-content: space-between; gap: 4px; line-height: 1.35 }
.key label { font-size: inherit; font-weight: 400 }

@media (prefers-reduced-motion: reduce) {
  .dots, .key label { display: none }
}

@media (max-width: 1150px) {
  .map { grid-template-columns: minmax(0, 1fr); row-gap: 10px }
  .lines { grid-template: auto auto / repeat(3, auto); gap: 4px 8px }
  .hour { grid-column: 1 / -1 }
  .line-label { align-content: start }
  .key { display: flex; order: 1; justify-content: space-between; gap: 16px }
  .key label { flex: none }
}

@media (max-width: 700px) {
  .name, .counts { font-size: 0.7rem }
}
