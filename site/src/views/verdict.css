/* The keys and the closing button keep their room, and what's above them scrolls if it has to. */
.sheet-body.verdict { grid-template-rows: minmax(0, 1fr) auto auto; max-height: var(--sheet-room) }
.verdict > .actions { box-shadow: none }
.evidence { display: grid; grid-template-columns: minmax(0, 1fr); gap: inherit; overflow-y: auto }

h2 { display: flex; align-items: center; gap: 0.4rem; color: var(--primary-text) }
.flagged h2 { color: var(--flag) }

.score-card {
  display: flex;
  flex-direction: column;
  gap: 0.2rem;
  padding: 0.4rem;
  border: 2px solid var(--border);
  border-radius: 14px;
}

.score-card.preferred { border-color: var(--primary-text) }
.score-card :global(.words) { align-content: start; padding: 0.1rem 0.2rem 0.2rem }

/* Real titles often begin alike, so here they get more than the grid's one line. */
.score-card :global(.words > *) {
  display: -webkit-box;
  overflow-wrap: anywhere;
  white-space: normal;
  -webkit-box-orient: vertical;
  -webkit-line-clamp: 3;
}

.line {
  display: flex;
  align-items: center;
  justify-content: space-between;
  height: 2.3rem;
  padding: 0 0.25rem 0 0.6rem;
  border-radius: 8px;
  background: var(--secondary);
  font-size: 0.85rem;
}

.line b { width: 2rem; border-radius: 6px; font-size: 1.05rem; line-height: 1.8rem; text-align: center }
.line.disputed { background: var(--flag-tint); color: var(--flag); font-weight: 700 }
.line.disputed b { background: var(--flag); color: var(--on-flag) }
.line.sum { height: 1.8rem; background: none; font-weight: 700 }
.line.sum b { font-size: 1.25rem }
.line[aria-pressed="true"] { outline: 2px solid var(--foreground); outline-offset: 1px }

.pick {
  display: flex;
  align-items: center;
  justify-content: center;
  gap: 0.25rem;
  height: 2.25rem;
  min-height: 0;
  margin: 0;
  padding: 0;
  color: var(--primary-text);
  font-size: 0.8rem;
  font-weight: 600;
}

p.pick { border-radius: 8px; background: var(--selected) }
button.pick { text-decoration: underline }

/* The hint is as tall as the keys that replace it, so nothing moves under her thumb. */
.adjust { display: grid; align-items: center; height: 6.3rem }
.adjust p { margin: 0 1.5rem; color: var(--muted-foreground); font-size: 0.9rem; text-align: center }

.circle b { color: var(--foreground) }

/* Naming a circle takes room. It can't push the cards out of sight, and their picks stay in view. */
.evidence:has(.circle) { grid-auto-rows: max-content; scroll-padding-bottom: 2.5rem }
.evidence:has(.circle) .pick { position: sticky; bottom: 0; box-shadow: 0 0 0 0.2rem var(--card) }
.evidence:has(.circle) button.pick { background: var(--card) }

/* On a short screen, this leaves 17rem for the titles, the picks and the buttons below them. */
hgroup:has(.circle) { max-height: clamp(2rem, 100dvh - 17rem, max(38.5dvh, 100dvh - 22rem)); overflow-y: auto }

/* In a long circle, the third button is partly in view, to show that the row scrolls. */
.other-picks {
  display: grid;
  grid-auto-columns: minmax(42%, 1fr);
  grid-auto-flow: column;
  grid-template-rows: minmax(0, 1fr);
  gap: 0.4rem;
  min-height: 0;
  height: 100%;
  overflow-x: auto;
  scrollbar-width: thin;
}

.other-picks button {
  flex-direction: column;
  gap: 0;
  height: auto;
  padding: 0 0.3rem;
  outline-offset: -2px;
  font-size: 0.8rem;
  font-weight: 400;
  line-height: 1.3;
}

.other-picks b { max-width: 100%; overflow: hidden; text-overflow: ellipsis; white-space: nowrap }
.other-picks small { color: var(--primary-text); font-size: inherit; text-decoration: underline }

@media (max-height: 42rem) {
  .sheet-body.verdict { gap: 0.35rem }
  .verdict hgroup { gap: 0.1rem }
  .verdict hgroup h2 { font-size: 1.25rem }
  .verdict hgroup p { font-size: 0.85rem; line-height: 1.3 }
  .score-card { gap: 0.15rem; padding: 0.3rem }
  .line { height: 2rem }
  .line.sum { height: 1.6rem }
  .line.sum b { line-height: 1.6rem }
  .adjust { height: 5.8rem }
  .adjust :global(.keys button) { height: 2.75rem }
}
