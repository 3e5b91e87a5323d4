.place {
  display: inline-block;
  min-width: 1.8rem;
  border-radius: 1rem;
  color: var(--muted-foreground);
  font-weight: 700;
  line-height: 1.8rem;
}

.podium { background: var(--primary); color: var(--primary-foreground) }

.prize-places {
  display: flex;
  flex-direction: row;
  align-items: center;
  justify-content: space-between;
  margin: 0;
  padding: 0.3rem var(--gutter);
  border-top: 1px solid var(--border);
}

.prize-places select { width: 5rem; height: 2.75rem; font-size: 1rem }

.unranked { margin: 0; padding: 0; list-style: none }

.unranked li {
  display: grid;
  grid-template-columns: minmax(0, 1fr) auto;
  align-items: center;
  margin: 0;
  padding-inline-end: var(--gutter);
  border-bottom: 1px solid var(--border);
}

.to-go { color: var(--muted-foreground) }
