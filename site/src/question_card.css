.question { border-top: 4px solid var(--primary) }
h2 { font-size: 1.6rem; line-height: 1.25; outline: none }
.cue { display: grid; grid-template-columns: auto 1fr; gap: 0.5rem }
.cue :global(svg) { margin-top: 0.15rem }
form { max-width: none }

.replies { display: grid; grid-template-columns: repeat(auto-fit, minmax(7.5rem, 1fr)); gap: 0.5rem }
.replies button { display: grid; gap: 0.1rem; height: auto; padding: 0.8rem 0.4rem; justify-items: center }
.replies button:not(.unsure) { border-color: var(--primary); background: var(--selected) }
.replies button:hover { background: var(--accent) }
.replies strong { font-size: 1.1rem }
.replies small { color: var(--muted-foreground); font-weight: normal }

.other-questions { margin-top: auto; padding-top: 1rem; border-top: 1px solid var(--border) }
.other-questions :global(input) { width: 100% }

@media print { .question { display: none } }
