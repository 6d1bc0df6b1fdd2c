.other-questions { margin-top: auto; padding-top: 1rem; border-top: 1px solid var(--border) }
.other-questions :global(input) { width: 100% }
