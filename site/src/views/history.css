.badge.ice { background: var(--ice-soft); color: var(--ice) }
