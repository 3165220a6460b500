.queue { display: grid; gap: 6px }

ol { display: grid; grid-template-rows: repeat(3, 1.75rem); margin: 0; padding: 0; list-style: none }

li { display: grid; grid-template-columns: minmax(0, 1fr) auto 4.2rem; align-items: center; gap: 8px; margin: 0 }
.title { overflow: hidden; text-overflow: ellipsis; white-space: nowrap }
.risk, .stage { color: var(--muted-foreground); font-size: 0.75rem; text-align: end }
.risk.high { color: var(--warning); font-weight: 600 }
.held { display: flex; align-items: center; justify-content: end; gap: 3px; color: var(--ice); font-weight: 600 }
.row { --gap: 6px }
