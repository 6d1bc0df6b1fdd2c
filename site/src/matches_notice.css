@media screen { .matches { display: grid; gap: 0.5rem } }
h2 { font-size: 1.1rem }
ul { display: grid; gap: 0.5rem; margin: 0; padding: 0; list-style: none }
li { margin: 0 }
a { font-weight: 600 }

/* On a phone, the estimate takes a new line before it's split. */
span { display: inline-block }
