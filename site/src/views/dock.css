.dock {
  z-index: 3;
  display: grid;
  flex: none;
  grid-template-columns: minmax(0, 1fr);
  gap: 0.45rem;
  max-height: calc(100dvh - 3.5rem);
  padding: 0.55rem var(--gutter) max(0.5rem, env(safe-area-inset-bottom));
  overflow-y: auto;
  border-top: 1px solid var(--border);
  outline: none;
  background: var(--card);
  box-shadow: 0 -6px 16px -8px #0003;
}
