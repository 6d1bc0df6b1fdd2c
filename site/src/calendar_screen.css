.seasons { display: grid; gap: 0.75rem; padding: 0; list-style: none }
.seasons li { display: grid; grid-template-columns: 2fr 3fr auto; gap: 0.25rem 1rem; align-items: center }

.year-strip { display: grid; grid-template-columns: repeat(12, minmax(0, 1fr)); gap: 2px }
.year-strip span {
  padding-block: 0.3rem;
  border-radius: 3px;
  background: var(--secondary);
  color: var(--muted-foreground);
  font-size: 0.7rem;
  text-align: center;
}
.year-strip .in-season { background: var(--primary); color: var(--primary-foreground) }
.withdrawn .year-strip { opacity: 0.4 }

@media (max-width: 44rem) {
  .seasons li { grid-template-columns: 1fr auto }
  .year-strip { grid-area: 2 / 1 / 3 / 3 }
}
