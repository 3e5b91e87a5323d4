.dock {
  z-index: 3;
  display: grid;
  flex: none;
  grid-template-columns: minmax(0, 1fr);
  gap: 0.45rem;
  max-height: calc(100dvh - 3.5rem);
  padding: 0.55rem var(--gutter) max(0.5rem, env(safe-area-inset-bottom));
  overflow-y: auto;
  border-top: 1px solid var(--border);
  outline: none;
  background: var(--card);
  box-shadow: 0 -6px 16px -8px #0003;
}

.loose-ends {
  display: flex;
  gap: 0.4rem;
  margin-inline: calc(-1 * var(--gutter));
  padding-inline: var(--gutter);
  overflow-x: auto;
  scrollbar-width: thin;
}

.loose-ends button {
  flex: none;
  height: 2.4rem;
  min-height: 0;
  padding: 0 0.7rem;
  border-radius: 2rem;
  outline-offset: -2px;
  font-size: 0.8rem;
}

.loose-ends .flagged { border: 1px solid var(--flag); background: var(--flag-tint) }
.loose-ends .name { max-width: 13rem; overflow: hidden; text-overflow: ellipsis; white-space: nowrap }

.screen-tabs { display: flex; gap: 0; border: 0; box-shadow: none }
.screen-tabs :global([role="tab"]) { flex: 1; justify-content: center; height: 2.5rem; min-height: 0 }
