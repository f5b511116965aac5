.mover { display: grid; grid-template-columns: 17rem minmax(0, 1fr); gap: 16px 20px }

@media (width < 800px) {
  .mover { grid-template-columns: minmax(0, 1fr) }
}

/* The buttons stay in sight under a long preview. */
footer { position: sticky; bottom: 0; z-index: 5; padding-top: 12px; border-top: 1px solid var(--border); background: var(--popover); box-shadow: 0 24px var(--popover) }
