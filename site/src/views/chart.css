figure { margin: 0 0 0.7rem }
figcaption { margin: 0; padding-inline: var(--gutter); color: var(--muted-foreground); font-size: 0.75rem }

.scroller { overflow-x: auto; outline-offset: -2px }
.chart { display: block; width: 100%; max-width: none; height: auto }

line { stroke: var(--border) }
.label { fill: var(--muted-foreground); font-size: 10px; text-anchor: end }

path { fill: none; stroke: var(--primary-text); stroke-opacity: 0.45; stroke-width: 1.2 }
path.flagged { stroke: var(--flag); stroke-dasharray: 6 3; stroke-opacity: 1; stroke-width: 2.4 }

.dot circle { fill: var(--selected); stroke: var(--primary-text); stroke-width: 1.2 }
.dot text { fill: var(--foreground); font-size: 11px; font-weight: 700; text-anchor: middle }
.dot.flagged circle { fill: var(--flag); stroke: var(--flag) }
.dot.flagged text { fill: var(--on-flag) }
