.call-mark { display: grid; flex: none; place-items: center; width: 26px; height: 26px; border-radius: 50%; background: var(--primary-text); color: var(--card) }
.call-mark :global(svg) { width: 14px; height: 14px }
