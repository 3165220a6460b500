.undo-offer {
  display: grid;
  justify-items: start;
  gap: 6px;
  padding: 8px 10px;
  border: 1px solid var(--border);
  border-radius: var(--radius);
}

p { margin: 0; font-size: 0.8rem; line-height: 1.35 }
strong { color: var(--ice) }
