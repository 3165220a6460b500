.frame { padding-inline: 46px 14px }
.scatter { display: block; width: 100%; overflow: visible }

text { fill: var(--muted-foreground); font-size: 0.75rem }
.up, .better, .target { text-anchor: end }
.target.near-axis { text-anchor: start }
.target, .you { paint-order: stroke; stroke: var(--card); stroke-width: 3 }
.across, .across-title, .you { text-anchor: middle }
.title, .target { fill: var(--foreground) }
.title, .better, .you { font-weight: 600 }
.better { fill: var(--success) }
.you { fill: var(--primary-text); font-size: 0.85rem }

.grid { stroke: var(--foreground); opacity: 0.09 }
.curve { stroke: var(--input); stroke-width: 2 }
.rival { fill: var(--muted-foreground) }
.opening, .opening-key { fill: none; stroke: var(--foreground); stroke-width: 1.5; stroke-dasharray: 3 2 }
.yours { fill: var(--primary-text) }
