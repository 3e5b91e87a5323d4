.keypad { display: grid; grid-template-columns: minmax(0, 1fr); gap: 0.4rem }

header { display: flex; align-items: center; gap: 0.4rem }

h2 {
  display: -webkit-box;
  margin: 0;
  overflow: hidden;
  font: 700 1.2rem / 1.2 var(--font-heading);
  overflow-wrap: anywhere;
  -webkit-box-orient: vertical;
  -webkit-line-clamp: 2;
}

header button { flex: none; width: 2.25rem; height: 2.25rem; min-height: 0; margin-block: -0.35rem }
header p { flex: none; margin: 0 0 0 auto; color: var(--muted-foreground); font-size: 0.85rem }
header strong { color: var(--foreground); font-size: 1.15rem; line-height: 1 }

/* A smaller font would make iOS zoom in on the field. */
input { width: 100%; height: 2.25rem; min-height: 0; font-size: 1rem }

.criteria { display: grid; grid-template-columns: repeat(4, 1fr); gap: 0.3rem }

.criteria button {
  display: grid;
  justify-content: center;
  gap: 0;
  padding: 0.3rem 0;
  border-radius: 8px;
  box-shadow: inset 0 0 0 1px var(--border);
  line-height: 1.2;
  text-align: center;
}

.criteria small { color: inherit; font-size: 0.75rem }
.criteria strong { font-size: 1.1rem }

.criteria button[aria-pressed="true"] {
  background: var(--selected);
  box-shadow: inset 0 0 0 2px var(--primary-text);
  color: var(--primary-text);
}

.prompt { margin: 0; color: var(--muted-foreground); font-size: 0.8rem; text-align: center }

@media (max-height: 42rem) {
  .prompt { display: none }
}
