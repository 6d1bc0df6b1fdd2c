/* Each is a box of its own, so that a right-to-left mark in a name can't scramble the address. */
span { display: inline-block }
.email { font-family: var(--font-sans); font-size: min(1em, 1rem); font-weight: normal }
