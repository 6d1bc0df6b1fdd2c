/* Each row is a decade, or two of them where there's room. */
.years { display: grid; grid-template-columns: repeat(20, minmax(0, 1fr)); gap: 2px; padding: 0; list-style: none }
.years li {
  margin: 0;
  padding-block: 0.3rem;
  border-radius: 3px;
  background: var(--secondary);
  color: var(--muted-foreground);
  font-size: 0.7rem;
  text-align: center;
}
.years .covered { background: var(--primary); color: var(--primary-foreground) }

@media (max-width: 56rem) { .years { grid-template-columns: repeat(10, minmax(0, 1fr)) } }
