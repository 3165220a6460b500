.help { width: min(42rem, calc(100vw - 24px)); max-width: none }
h2:focus { outline: none }

.ideas { display: grid; grid-template-columns: 8rem 1fr; gap: 10px 16px }
dt { color: var(--foreground); font-weight: 600 }
dd { margin: 0; color: var(--muted-foreground) }

@media (max-width: 700px) {
  .ideas { grid-template-columns: 1fr; row-gap: 2px }
  dd { margin-bottom: 8px }
}
