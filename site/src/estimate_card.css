.estimate { align-content: start }
h2 { font-size: 1.6rem; line-height: 1.25; color: var(--primary-text) }
.runs { display: flex; flex-wrap: wrap; gap: 0.35rem; padding: 0; list-style: none }
.runs li { margin: 0; padding: 0.2rem 0.6rem; border-radius: var(--radius); background: var(--selected); font-weight: 600 }
