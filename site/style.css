@import "stet/look";

@palette { color: #4f55d8; gray: cool }

:root {
  --radius: 10px;
  --font-size: 14px;

  /* Red always means failures, and ice blue always means a freeze. */
  --failure: light-dark(#d92d48, #ff6b7f);
  --ice: light-dark(#0b6fa8, #7dd3fc);
  --ice-soft: light-dark(#dff2fd, #12344a);
}

html, body {
  background: var(--sidebar);
  font-variant-numeric: tabular-nums;
}

.console {
  display: grid;
  grid-template-columns: minmax(0, 1fr);
  gap: 12px;
  max-width: 1480px;
  margin-inline: auto;
  padding: 0 20px 32px;
}

.console > [role="tablist"] { margin: -4px 0 -4px; padding-inline: 8px; border: 0; box-shadow: none }
.console > [role="tabpanel"] { padding: 0 }

.panel {
  min-width: 0;
  padding: 16px 18px;
  border: 1px solid var(--border);
  border-radius: 14px;
  background: var(--card);
}

.panel h2 { font-size: 1.15rem }

.panel h3 {
  color: var(--muted-foreground);
  font-size: 0.75rem;
  font-weight: 600;
  letter-spacing: 0.05em;
  text-transform: uppercase;
}

/* This leaves room for the clock's controls, which move to the bottom of the screen. */
@media (max-width: 1200px) {
  html { scroll-padding-bottom: 72px }
  .console { padding-bottom: 72px }
  .toasts { --toasts-inset: auto 1rem 4.5rem auto }
}

@media (max-width: 700px) {
  .console { padding-inline: 10px }
  .panel { padding: 14px 12px }
}
