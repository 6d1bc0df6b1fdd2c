@import "stet/look";

/* The green of a paddy field, on the warm grays of a paper register. */
@palette { color: #2f6b4f; gray: warm }

:root { --font-heading: "Iowan Old Style", "Palatino Linotype", Charter, Georgia, serif }

/* A name may be 100 letters with no space, wherever it's shown. */
body { overflow-wrap: anywhere }
[role=option] { white-space: normal }
.account-link { height: auto; max-width: 20rem; white-space: normal }
.shell > header { min-height: fit-content }

.lobby { padding-top: clamp(1rem, 12dvh, 7rem) }
.error-page { padding: 12dvh 1rem }
.sign-in { width: 100%; max-width: 24rem; margin-inline: auto }
.signed-out { visibility: hidden }
.sign-in-again { width: 26rem; border: 0; background: none; box-shadow: none }
.sign-in-again[open] { display: grid; gap: 1rem }
.sign-in-again > .row { order: -1 }
.sign-in-again::backdrop { background: var(--background) }
.sign-in hgroup svg { width: 2.5rem; height: 2.5rem; color: var(--primary-text) }
.short-form { max-width: 32rem }
.subline { display: block; color: var(--muted-foreground); font-weight: normal }
.field-pair { display: grid; grid-template-columns: 1fr 1fr; gap: 0.75rem; align-items: start }

/* A name is saved as it reads in the middle of a question, as in "the great flood". */
.landmark-name { display: inline-block; font-weight: 600 }
.landmark-name::first-letter { text-transform: uppercase }

.eyebrow { color: var(--muted-foreground); font-size: 0.75rem; font-weight: 600; letter-spacing: 0.06em; text-transform: uppercase }
h1 .badge { font-family: var(--font-sans); letter-spacing: normal; vertical-align: middle }

@media print { .screen-only { display: none } }
