.new-role { display: flex; flex-flow: row wrap; align-items: end; gap: 8px; max-width: none }
small { flex-basis: 100% }
