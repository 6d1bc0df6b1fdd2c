.gap-fields { display: flex; flex-wrap: wrap; gap: 0.75rem; align-items: start }
.gap-fields > :global(div) { flex: 1 1 7rem; min-width: 0 }
label:has(select) { flex: 1 1 11rem }
