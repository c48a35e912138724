.dots { display: inline-flex; gap: 2px }
i { width: 7px; height: 7px; border: 1px solid; border-radius: 50%; opacity: 0.5 }
.kept { border-color: var(--honey-dark); background: var(--honey); opacity: 1 }
