.place {
  display: inline-block;
  min-width: 1.8rem;
  border-radius: 1rem;
  color: var(--muted-foreground);
  font-weight: 700;
  line-height: 1.8rem;
}

.podium { background: var(--primary); color: var(--primary-foreground) }

.prize-places {
  display: flex;
  flex-direction: row;
  align-items: center;
  justify-content: space-between;
  margin: 0;
  padding: 0.3rem var(--gutter);
  border-top: 1px solid var(--border);
}

.prize-places select { width: 5rem; height: 2.75rem; font-size: 1rem }

.second-looks, .unranked, .withdrawn { margin: 0; padding: 0; list-style: none }
.second-looks li { margin: 0; border-bottom: 1px solid var(--border) }

.second-looks button {
  display: flex;
  align-items: center;
  gap: 0.5rem;
  width: 100%;
  min-height: 2.75rem;
  padding: 0.3rem var(--gutter);
  border-radius: 0;
  font-size: 0.85rem;
  text-align: start;
  white-space: normal;
}

.second-looks span { flex: 1; overflow-wrap: anywhere }

.unranked li, .withdrawn li {
  display: grid;
  grid-template-columns: minmax(0, 1fr) auto;
  align-items: center;
  margin: 0;
  padding-inline-end: var(--gutter);
  border-bottom: 1px solid var(--border);
}

.to-go { color: var(--muted-foreground) }
.withdrawn :global(strong) { color: var(--muted-foreground); font-weight: 400 }
