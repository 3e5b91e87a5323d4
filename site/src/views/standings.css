.place {
  display: inline-block;
  min-width: 1.8rem;
  border-radius: 1rem;
  color: var(--muted-foreground);
  font-weight: 700;
  line-height: 1.8rem;
}

.podium { background: var(--primary); color: var(--primary-foreground) }

.unranked { margin: 0; padding: 0; list-style: none }

.unranked li {
  display: grid;
  grid-template-columns: minmax(0, 1fr) auto;
  align-items: center;
  margin: 0;
  padding-inline-end: var(--gutter);
  border-bottom: 1px solid var(--border);
}

.to-go { color: var(--muted-foreground) }
