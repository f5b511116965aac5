h1 { color: var(--job) }
.summary, dl { display: flex; flex-wrap: wrap; align-items: center; gap: 16px 40px; margin: 0 }
.summary > div { display: grid; flex: 1 1 18rem; gap: 8px }
