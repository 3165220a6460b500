figure { margin: 0 }

figcaption {
  display: flex;
  flex-wrap: wrap;
  align-content: start;
  gap: 0 14px;
  min-height: 1.5em;
  margin: 0;
  color: var(--muted-foreground);
  font-size: 0.75rem;
}

.readout { color: var(--foreground); font-weight: 600 }
.keys { display: none }
figure:has(.month-chart:focus-visible) .keys { display: inline }
.swatch::before { content: ""; display: inline-block; width: 14px; height: 3px; margin-inline-end: 5px; vertical-align: middle }
.swatch.failures::before { background: var(--failure) }
.swatch.allowance::before { background: var(--foreground) }
.swatch.daily::before { height: 10px; background: linear-gradient(90deg, var(--failure) 40%, transparent 0 60%, var(--success-mark) 0) }
.swatch.freeze::before { height: 10px; background: var(--ice-soft) }

.frame { padding-inline-start: 40px }
.month-chart { display: block; width: 100%; overflow: visible; touch-action: pan-y }
.lines { overflow: visible }

text { fill: var(--muted-foreground); font-size: 0.7rem }
.count, .side { text-anchor: end }
.date, .today-label { text-anchor: middle }
.today-label { fill: var(--foreground); font-weight: 600 }
.worst { fill: var(--failure) }
.ages-out { fill: var(--success) }

rect.freeze { fill: var(--ice-soft) }
.grid { stroke: var(--foreground); opacity: 0.09 }
.today { stroke: var(--foreground); opacity: 0.5 }
.cursor { stroke: var(--foreground); stroke-dasharray: 2 3 }

polyline { fill: none; stroke-width: 2; stroke-linejoin: round; vector-effect: non-scaling-stroke }
polyline.failures { stroke: var(--failure) }
polyline.allowance { stroke: var(--foreground); stroke-width: 1.5 }
.ahead { stroke-dasharray: 4 4 }

.turn circle { fill: var(--card); stroke: var(--ice); stroke-width: 3 }
.turn text { fill: var(--ice); font-size: 0.75rem; font-weight: 600; paint-order: stroke; stroke: var(--card); stroke-width: 3 }
.turn.late text { text-anchor: end }

.charged { fill: var(--failure) }
.ageing { fill: var(--success-mark) }

@media (max-width: 700px) {
  figcaption { min-height: 3em }
  .side { display: none }
  .caption { font-size: 0.65rem }
}
