.start-dates { display: grid; grid-column: 1 / -1; gap: 6px }
.eyebrow { margin-inline-end: 6px }
.starts { display: flex; gap: 2px; overflow-x: auto }
button { display: grid; flex: 1 0 2.5rem; grid-template-columns: 1fr; gap: 0; padding: 5px 4px 3px; border: 1.5px solid transparent; border-radius: 8px; line-height: 1.3; text-align: center }
button:hover { background: var(--muted) }
button[aria-pressed="true"] { border-color: var(--job); background: var(--job-tint) }
.tower { display: grid; gap: 1px; height: 56px; margin-bottom: 4px; overflow: hidden; border-radius: 3px }
.tower.pending { border: 1px dashed var(--border) }
.tower i { background: var(--signal) }
.costs::after { content: ""; display: inline-block; width: 5px; height: 5px; margin-inline: 2px -7px; border-radius: 50%; background: var(--destructive); vertical-align: 5px }
