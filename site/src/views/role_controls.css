.new-role { display: flex; flex-flow: row wrap; align-items: end; gap: 8px; max-width: none }
small { flex-basis: 100% }
button { align-self: end; margin-bottom: 6px }
