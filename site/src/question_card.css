.question { border-top: 4px solid var(--primary) }

/* These reach into the forms of a question and a follow-up too. */
.question :global(h2) { font-size: 1.6rem; line-height: 1.25; outline: none }
.question :global(.cue) { display: grid; grid-template-columns: auto 1fr; gap: 0.5rem }
.question :global(.cue svg) { margin-top: 0.15rem }
.question :global(form) { max-width: none }

@media print { .question { display: none } }
