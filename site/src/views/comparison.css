.question, .verdict { display: grid; grid-template-columns: minmax(0, 1fr); gap: 0.6rem }

hgroup { outline: none; overflow-wrap: anywhere }
h2 { display: flex; align-items: center; gap: 0.4rem }
.verdict h2 { color: var(--primary-text) }
.flagged h2 { color: var(--flag) }

.side-by-side { display: grid; grid-template-columns: repeat(2, minmax(0, 1fr)); gap: 0.5rem }

.choice {
  display: flex;
  flex-direction: column;
  align-items: start;
  justify-content: start;
  gap: 0.4rem;
  min-height: 11.5rem;
  padding: 0.85rem;
  border: 2px solid var(--primary-text);
  border-radius: 14px;
  background: var(--selected);
  overflow-wrap: anywhere;
  text-align: start;
  white-space: normal;
}

.choice small { color: var(--primary-text); font-weight: 700 }
.choice strong { font: 700 1.35rem / 1.15 var(--font-heading) }
.choice q { margin-top: auto; font-size: 0.95rem; font-style: italic }

.score-card {
  display: flex;
  flex-direction: column;
  gap: 0.2rem;
  padding: 0.4rem;
  border: 2px solid var(--border);
  border-radius: 14px;
}

.score-card.preferred { border-color: var(--primary-text) }
.score-card .words { align-content: start; padding: 0.1rem 0.2rem 0.2rem }

.line {
  display: flex;
  align-items: center;
  justify-content: space-between;
  height: 2.3rem;
  padding: 0 0.6rem;
  border-radius: 8px;
  background: var(--secondary);
  font-size: 0.85rem;
}

.line b { font-size: 1.05rem }
.line.disputed { background: var(--flag); color: var(--on-flag); font-weight: 700 }
.line.sum { height: 1.8rem; background: none; font-weight: 700 }
.line.sum b { font-size: 1.25rem }
