ol { margin: 0; padding: 0 }
li { display: flex; flex-wrap: wrap; align-items: baseline; gap: 2px 16px; margin: 0; padding-block: 10px }
li + li { border-top: 1px solid var(--border) }
li > small { width: 10rem }
li > div { flex: 1 1 18rem }
li p { white-space: pre-line }
li .message { max-width: 46rem; margin-top: 10px; padding: 10px 14px; border: 1px solid var(--border); border-radius: var(--radius); background: var(--paper) }
