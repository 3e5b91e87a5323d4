@import "stet/look";

@palette { color: #0f6b63; gray: warm }

:root {
  --radius: 10px;
  --font-heading: ui-serif, Charter, Georgia, serif;
  --paper: light-dark(#f6f3ea, #141312);
  --deep: #0d4a45;
  --on-deep: #c4e3dc;
  /* Orange means a flag, and nothing else on the page uses it. */
  --flag: light-dark(#b23f08, #ffa566);
  --on-flag: light-dark(#fff, #2b1200);
  --flag-tint: light-dark(#fff2e5, #33231a);
  --gutter: 0.75rem;
}

body { background: var(--paper) }

/* Quick taps on the keypad mustn't zoom the page. */
button { touch-action: manipulation }

/* The frame: a header, a middle that scrolls, and the controls at the bottom, under the thumb. */
.app {
  display: flex;
  flex-direction: column;
  width: 100%;
  max-width: 32rem;
  height: 100dvh;
  margin-inline: auto;
  background: var(--background);
  font-variant-numeric: tabular-nums;
}

.app > main { flex: 1; min-height: 0 }
.app [role="tabpanel"] { height: 100%; margin: 0; padding: 0; outline-offset: -2px }
.screen { height: 100%; overflow-y: auto }

.screen h3 {
  margin: 0;
  padding: 0.5rem var(--gutter);
  border-block: 1px solid var(--border);
  background: var(--paper);
  color: var(--muted-foreground);
  font: 700 0.75rem var(--font-sans);
}

.summary { padding: 0.9rem var(--gutter) }
.summary h2 { color: var(--primary-text); font: 700 1.5rem / 1.2 var(--font-heading) }
.summary.flagged h2 { color: var(--flag) }
.summary p { font-size: 0.9rem }

.top {
  display: flex;
  align-items: center;
  gap: 0.25rem;
  padding: 0.4rem var(--gutter);
  background: var(--deep);
  color: #fff;
}

.top hgroup { display: block; flex: 1; margin: 0 }
.top h1 { margin: 0; font-size: 1.25rem; line-height: 1.15; color: inherit }
.top p { margin: 0; font-size: 0.8rem; color: var(--on-deep) }

.top > button { width: 2.6rem; height: 2.6rem; background: none; color: inherit }
.top > button svg { width: 1.25rem; height: 1.25rem; color: inherit }
.top > button:disabled { opacity: 0.35 }

/* Toasts go below the header, where they cover no keys. */
.toasts { --toasts-inset: 3.75rem 1rem auto 1rem; margin-inline: auto }

.banner {
  display: flex;
  align-items: center;
  justify-content: space-between;
  min-height: 2.1rem;
  margin: 0;
  padding-inline: var(--gutter);
  background: var(--selected);
  font-size: 0.8rem;
}

.banner[role="alert"] { flex: none; padding-block: 0.25rem; background: #9f1d35; color: #fff }
.banner button { align-self: stretch; font-size: inherit; font-weight: 700 }
.banner .keep { flex: none; align-self: center; height: 2.75rem; margin-inline-start: 0.5rem; padding-inline: 0.6rem; background: #fff; color: #9f1d35 }

/* These restyle extra/data_table for a phone. */
.sheet-table { margin: 0; padding: 0; border: 0; border-radius: 0 }
.sheet-table table { width: 100%; table-layout: fixed }
.sheet-table :is(th, td) { height: auto; min-width: 0; padding: 0; text-align: center }
.sheet-table th { height: 1.9rem; background: var(--paper); font-size: 0.75rem; font-weight: 700 }

.grid { max-height: 100% }
.grid th { width: 2.3rem }
.grid th:first-child { width: auto; padding-inline-start: var(--gutter); text-align: start }
.grid th:last-child { width: 2.9rem }
.grid tr:has([aria-current="true"]):not(:has(.flag)) { --row-background: var(--selected) }
.sheet-table tr:has(.flag) { --row-background: var(--flag-tint) }
.grid tr:has(.out) { --row-background: var(--secondary) }

.ranked th { width: 3.2rem }
.ranked th:nth-child(2) { width: auto; padding-inline-start: var(--gutter); text-align: start }

.total { font-size: 1.05rem; font-weight: 700 }

.grid tr:has(.out) :is(strong, .total, .mark:not(.disputed)) {
  background: none;
  color: var(--muted-foreground);
  font-weight: 400;
}

.total.out { font-size: 0.85rem }

/* A row of buttons for the thumb, whose main one takes the spare room. */
.actions { display: flex; gap: 0.4rem }
.actions button { flex: none; min-width: 2.75rem; height: 2.75rem }
.actions .main { flex: 1; min-width: 0 }
.actions span { overflow: hidden; text-overflow: ellipsis; white-space: nowrap }
.actions button:not(.primary, .danger) { border: 1px solid var(--border); background: none }

dialog.bottom-sheet {
  --sheet-foot: max(0.6rem, env(safe-area-inset-bottom));
  /* The most height that there is inside its border and padding. */
  --sheet-room: calc(100dvh - 0.5rem - 2px - 1.1rem - var(--sheet-foot));
  width: 100%;
  max-width: 32rem;
  max-height: calc(100dvh - 0.5rem);
  margin-inline: auto;
  padding: 1.1rem var(--gutter) var(--sheet-foot);
  background: var(--card);
  scroll-padding-bottom: 4rem;
}

dialog.bottom-sheet h2 { font: 700 1.5rem / 1.2 var(--font-heading) }

/* The blur keeps the grid's marks out of sight while she's asked which was stronger. */
dialog.bottom-sheet::backdrop { backdrop-filter: blur(7px) }
dialog.bottom-sheet.opening::backdrop { pointer-events: none }

.sheet-body { display: grid; grid-template-columns: minmax(0, 1fr); gap: 0.6rem }
.sheet-body hgroup { outline: none; overflow-wrap: anywhere }
.sheet-body hgroup p { font-size: 0.9rem }

/* A panel's buttons stay in view, and whatever doesn't fit scrolls behind them. */
.sheet-body > .actions {
  position: sticky;
  bottom: 0;
  background: var(--card);
  box-shadow: 0 2.75rem 0 3rem var(--card);
}

.side-by-side { display: grid; grid-template-columns: repeat(2, minmax(0, 1fr)); gap: 0.5rem }

/* A wide screen keeps the sheet in the middle, on graph paper, with the guide in its margin. */
.margin-guide { display: none }

@media (min-width: 33rem) {
  body {
    --rule: light-dark(#0f6b6314, #ffffff0a) 1px, transparent 1px;
    background-image: linear-gradient(var(--rule)), linear-gradient(90deg, var(--rule));
    background-size: 1.5rem 1.5rem;
  }

  .app { box-shadow: 0 0 0 1px var(--border), 0 0 3rem #0002 }
}

@media (min-width: 72rem) {
  .margin-guide {
    position: fixed;
    inset: 0 calc(50% + 18.5rem) 0 auto;
    display: grid;
    align-content: safe center;
    gap: 1rem;
    width: min(22rem, 50% - 20.5rem);
    overflow-y: auto;
  }
}
