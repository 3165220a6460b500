header { display: flex; align-items: baseline; justify-content: space-between; margin-bottom: 6px }
h3 { margin: 0 }
.link { font-size: 0.75rem }

.rules { display: grid; grid-template-columns: 1fr 1fr; gap: 2px }

.rules button {
  padding: 7px 0;
  border-radius: 6px;
  background: var(--secondary);
  font-size: 0.75rem;
  font-weight: 600;
  text-align: center;
}

.rules button:hover { background: var(--accent) }
.rules [aria-pressed="true"] { box-shadow: inset 0 0 0 2px var(--foreground) }

small { display: block; margin-top: 4px; color: var(--muted-foreground); font-size: 0.75rem }

@media (max-width: 700px) {
  .rules button { padding-block: 12px }
}
