.pager {
  display: flex;
  align-items: center;
  gap: 8px 20px;
  min-height: 54px;
  scroll-margin-top: 72px;
  padding: 6px 18px;
  border: 1px solid var(--border);
  border-radius: 14px;
  background: var(--card);
  transition: background 0.2s;
}

.pager.alarm { border-color: var(--failure); background: var(--destructive-soft) }

.messages { display: grid; flex: 1; gap: 6px }
p { display: flex; align-items: center; gap: 6px 10px; line-height: 1.35 }
p span { flex: 1 }
p :global(svg), button, label { flex: none }
.latest { color: var(--muted-foreground) }
.incident strong, .incident :global(svg) { color: var(--destructive) }

@media (max-width: 700px) {
  .pager { flex-direction: column; align-items: stretch; min-height: 11rem; padding: 10px 12px }
  .messages { align-content: start }
  p { flex-wrap: wrap }
  p span { flex-basis: 100% }
  p :global(svg) { display: none }
}
