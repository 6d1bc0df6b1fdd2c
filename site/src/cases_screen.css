.counts { display: grid; grid-template-columns: repeat(auto-fit, minmax(9.5rem, 1fr)); gap: 0.75rem }
.counts button {
  display: block;
  padding: 0.75rem 1rem;
  border: 1px solid var(--border);
  border-radius: var(--radius);
  color: var(--muted-foreground);
  text-align: start;
}
.counts button:hover { background: var(--muted) }
.counts button[aria-pressed=true] { border-color: var(--primary); background: var(--selected) }
.counts strong { display: block; color: var(--foreground); font-size: 1.75rem; line-height: 1.2 }
