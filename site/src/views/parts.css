.project {
  display: flex;
  align-items: center;
  flex: 1;
  min-width: 0;
  /* This keeps a row that's scrolled into view clear of the table's header. */
  scroll-margin-block: 2rem 0.5rem;
  height: auto;
  min-height: 2.6rem;
  padding: 0.2rem 0.2rem 0.2rem var(--gutter);
}

/* A project's name, over the words that she remembers it by. */
.words { display: grid; flex: 1; min-width: 0; line-height: 1.25; text-align: start }
.words > * { overflow: hidden; text-overflow: ellipsis; white-space: nowrap }
.words strong { font-size: 0.875rem; font-weight: 600 }
.words small { font-size: 0.75rem; font-weight: 400; color: var(--muted-foreground) }

/* A name that begins like another isn't cut short. Its row grows, if it has to. */
.alike .words strong { overflow-wrap: anywhere; white-space: normal }

.flag {
  display: inline-flex;
  flex: none;
  align-items: center;
  color: var(--flag);
  font-size: 0.75rem;
  font-weight: 700;
}

.name-cell { display: flex; align-items: center; min-height: 2.6rem }
.row-flags { display: flex; flex: none; align-items: center; height: 2.6rem; padding: 0 0.3rem }
.flag span { max-width: 2rem; overflow: hidden; text-overflow: ellipsis }
.flag :global(svg) { width: 0.9rem; height: 0.9rem; color: inherit; fill: currentColor }
