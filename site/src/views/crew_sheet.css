.crew-sheet { padding: 0; overflow-x: auto }
.role-row { display: grid; grid-template-columns: 10rem 1fr 4.5rem; align-items: center; gap: 8px; min-width: calc(30rem + var(--days) * 8.5rem); padding: 9px 16px }
.role-row + .role-row { border-top: 1px solid var(--border) }
.role-name { display: grid }
.candidate { display: grid; grid-template-columns: 12rem repeat(var(--days), minmax(0, 16rem)); justify-content: start; align-items: center; gap: 6px; width: 100%; padding: 3px 6px; border-radius: 8px; text-align: start }
button.candidate:hover { background: var(--muted) }
.name { display: flex; align-items: center; gap: 8px }
.hold { height: 28px; padding-inline-start: 6px }

/* A link can't go inside a button, so the mark is laid over the end of the name's column. */
.person { position: relative }
.has-news .name { padding-inline-end: 30px }
.person > :global(.call-mark) { position: absolute; inset-block: 0; inset-inline-start: calc(12rem - 22px); margin-block: auto }

@media (width < 700px) {
  .role-row { grid-template-columns: 1fr auto; min-width: calc(8rem + var(--days) * 4.5rem); padding-inline: 10px }
  .role-row > :nth-child(2) { grid-area: 2 / 1 / auto / -1 }
  .candidate { grid-template-columns: 4.5rem repeat(var(--days), minmax(0, 1fr)); gap: 3px; padding-inline: 0 }
  .name :global(.avatar) { display: none }
  .has-news .name { padding-inline-end: 0 }
  .person > :global(.call-mark) { position: static }
  .hold { gap: 3px; height: auto; min-height: 32px; padding: 2px 3px; font-size: 0.7rem; line-height: 1.1 }
  .hold > :global(span) { white-space: normal }
  .eyebrow { letter-spacing: 0; text-transform: none }
}
