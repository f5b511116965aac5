.call { display: grid; grid-template-columns: 16rem minmax(0, 1fr) auto; align-items: start; gap: 12px 24px }
.sought { outline: 2px solid var(--primary-text) }
.callee { display: flex; align-items: center; gap: 10px; min-width: 0 }
h2 { font-size: 1.15rem }
.message { max-width: 46rem; white-space: pre-line }

@media (width < 900px) {
  .call { grid-template-columns: minmax(0, 1fr) }
}
