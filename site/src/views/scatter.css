figure { margin: 0 }
.frame { margin-inline: 46px 14px }
.scatter { display: block; width: 100%; overflow: visible }

text { fill: var(--muted-foreground); font-size: 0.75rem }
.target, .you { paint-order: stroke; stroke: var(--card); stroke-width: 3 }
.across, .across-title, .you, .target { text-anchor: middle }
.up, .better, .leftward { text-anchor: end }
.rightward { text-anchor: start }
.title, .target { fill: var(--foreground) }
.title, .better, .you { font-weight: 600 }
.better { fill: var(--success) }
.you { fill: var(--primary-text); font-size: 0.85rem }

.grid { stroke: var(--foreground); opacity: 0.09 }
.curve { stroke: var(--input); stroke-width: 2 }
.pointer { stroke: var(--muted-foreground); stroke-dasharray: 1 2 }
.all-at { fill: var(--muted-foreground) }
.left-alone { fill: none; stroke: var(--foreground); stroke-width: 1.5; stroke-dasharray: 3 2 }
.yours { fill: var(--primary-text) }

/* The key is outside the plot, under a line, so that nothing in it can be taken for a point. */
figcaption {
  display: flex;
  flex-wrap: wrap;
  justify-content: center;
  gap: 2px 16px;
  margin: 6px 0 0;
  padding-top: 6px;
  border-top: 1px solid var(--border);
  color: var(--muted-foreground);
  font-size: 0.75rem;
}

figcaption span { display: flex; align-items: center; gap: 5px }
figcaption span::before { content: ""; width: 8px; height: 8px; border-radius: 50% }
.key-yours::before { background: var(--primary-text) }
.key-all-at::before { background: var(--muted-foreground) }
figcaption .key-left-alone::before { width: 13px; height: 13px; border: 1.5px dashed var(--foreground) }
