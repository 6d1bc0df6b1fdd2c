.identity { display: flex; align-items: center; gap: 0.75rem }
.role, .standing { text-transform: capitalize }
