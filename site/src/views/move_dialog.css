.mover { display: grid; grid-template-columns: 17rem minmax(0, 1fr); gap: 16px 20px }

@media (width < 800px) {
  .mover { grid-template-columns: minmax(0, 1fr) }
}
