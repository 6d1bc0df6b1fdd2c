.review { align-content: start }
ul { display: grid; gap: 0.75rem; padding: 0; list-style: none }
li { display: grid; grid-template-columns: auto 1fr; gap: 0.6rem; margin: 0 }
li :global(svg) { width: 1.25rem; height: 1.25rem; color: var(--success) }
.doubt { font-weight: 600 }
.doubt :global(svg) { color: var(--warning) }
