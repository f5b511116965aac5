.preview { display: grid; grid-template-columns: minmax(0, 1fr); gap: 12px; align-content: start }
.preview p { margin: 0 }
.totals { display: flex; flex-wrap: wrap; align-items: center; gap: 12px 32px; padding: 12px 16px; border-radius: 10px; background: var(--muted) }
.compare { display: grid; flex: 1 1 16rem; grid-template-columns: auto 1fr; align-items: center; gap: 6px 12px }
.promoted, .taken { display: block }
.loses::first-letter { text-transform: uppercase }
