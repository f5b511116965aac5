.challenge { display: grid; gap: 8px; padding: 12px 16px; border-inline-start: 4px solid var(--destructive) }
.overdue { background: var(--destructive-soft) }
strong { display: flex; align-items: center; gap: 6px; color: var(--destructive); font-size: 1.1rem; font-variant-numeric: tabular-nums }
.cards { grid-template-columns: repeat(auto-fit, minmax(min(26rem, 100%), 1fr)) }
