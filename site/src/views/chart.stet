// Her totals through the morning, with a line between each pair that she has compared.
import ../rules/plot { Dot, Link, Plot }

pub view Chart(layout: Plot) {
  <figure>
    <div class="scroller" tabindex="0" role="group" aria-label="Chart of totals">
      <svg
        class="chart"
        viewBox="0 0 {layout.width} {layout.height}"
        style.min-width="{layout.width * 85 / 100}px"
      >
        for dot in layout.dots {
          <Label dot={dot} is_upright={layout.has_upright_labels}/>
        }
        for link in layout.links { <Arc link={link}/> }
        for dot in layout.dots {
          <g
            class="dot"
            class.flagged={layout.links.any(link => link.is_flagged and link.pair.has(dot.id))}
          >
            <circle cx={dot.x} cy={dot.y} r="11"/>
            <text x={dot.x} y={dot.y + 4}>"{dot.total}"</text>
          </g>
        }
      </svg>
    </div>
    <figcaption>"Lines join the pairs you compared. Dashed ones are flagged."</figcaption>
  </figure>
}

view Label(dot: Dot, is_upright: Bool) {
  angle = if is_upright { -90 } else { -66 }

  <line x1={dot.x} y1={dot.y} x2={dot.x} y2={plot.baseline}/>
  <text
    class="label"
    transform="translate({dot.x + 3} {plot.label_top}) rotate({angle})"
    textLength={dot.label_length}
    lengthAdjust="spacingAndGlyphs"
  >
    {dot.label}
  </text>
}

view Arc(link: Link) {
  (from, to) = (link.from, link.to)
  (bend_x, bend_y) = ((from.x + to.x) / 2, (from.y + to.y) / 2 - 16)

  <path class.flagged={link.is_flagged} d="M{from.x} {from.y} Q{bend_x} {bend_y} {to.x} {to.y}"/>
}
