.level { margin: 0 var(--gutter) 0.9rem; padding: 0.7rem 0.7rem 0.45rem; border-radius: 16px; background: var(--deep) }

.vial {
  position: relative;
  height: 2.4rem;
  border-radius: 2rem;
  background: linear-gradient(#e4f9b4, #bfe873 45%, #93cb4e);
  box-shadow: inset 0 2px 5px #0005;
}

/* The two lines that the bubble sits between when her marking is level. */
.vial::after { content: ""; position: absolute; inset: 0 41.5%; border-inline: 2px solid var(--deep) }

.bubble {
  position: absolute;
  top: 16%;
  width: 13%;
  height: 68%;
  border-radius: 2rem;
  background: radial-gradient(at 40% 30%, #fff 25%, #f3ffd9);
  box-shadow: 0 0 0 1.5px #4f8422, 0 2px 4px #0004;
  translate: -50%;
}

@media (prefers-reduced-motion: no-preference) {
  .bubble { transition: left 0.8s ease-out; animation: float-out 0.9s ease-out }
}

@keyframes float-out { from { left: 50% } }

.level p { display: flex; justify-content: space-between; margin: 0.35rem 0.4rem 0; color: var(--on-deep); font-size: 0.85rem }
.level b { color: #fff }

.answers { margin: 0; padding: 0; list-style: none }
.answers li { margin: 0; border-bottom: 1px solid var(--border) }

.answers button {
  display: grid;
  grid-template-columns: auto minmax(0, 1fr) auto;
  align-items: center;
  gap: 0 0.5rem;
  width: 100%;
  min-height: 2.6rem;
  padding: 0.3rem var(--gutter);
  border-radius: 0;
  font-size: 0.85rem;
  text-align: start;
  white-space: normal;
}

.answers span { color: var(--foreground); overflow-wrap: anywhere }
.answers small { color: var(--muted-foreground) }
.answers .flagged { background: var(--flag-tint); color: var(--flag) }
.answers .flagged .lean { color: inherit; font-weight: 700 }
.kept-totals { grid-area: 2 / 2 }
