.replies { display: grid; grid-template-columns: repeat(auto-fit, minmax(7.5rem, 1fr)); gap: 0.5rem }
.replies button { display: grid; gap: 0.1rem; height: auto; padding: 0.8rem 0.4rem; justify-items: center }
.replies button:not(.unsure) { border-color: var(--primary); background: var(--selected) }
.replies button:hover { background: var(--accent) }
.replies strong { font-size: 1.1rem }
.replies small { color: var(--muted-foreground); font-weight: normal }
