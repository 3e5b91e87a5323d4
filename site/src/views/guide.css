h2 { font: 700 2.4rem / 1.1 var(--font-heading) }

ol { display: grid; gap: 0.9rem; margin: 0.4rem 0; padding-inline-start: 1.4rem; font-size: 1rem }
li { margin: 0 }
li::marker, b { color: var(--primary-text); font-weight: 700 }
b { display: block }

p { margin: 0; color: var(--muted-foreground); font-size: 0.85rem }
