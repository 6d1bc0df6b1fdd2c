.identity { display: flex; align-items: center; gap: 0.75rem }
.role { display: inline-block }
.role, .standing { text-transform: capitalize }
