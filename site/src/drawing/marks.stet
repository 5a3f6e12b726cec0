// The dents and repairs on the skin. These are drawn in millimeters.
import ../rules/assessment { Assessment }
import ../rules/chart { Chart, Entry }
import ../rules/fuselage { Bounds }
import ../rules/status { Status }
import ./skin { points, to_mm }

pub view Marks(chart: Chart, assessed: Assessment, on.touch: Int) {
  // Small outlines go on top, so that a large one can't hide them. Nor can a patch hide a dent
  // that it just covers.
  live entries = chart.entries.sorted_by(entry => {
    (-entry.outline.bounds.along * entry.outline.bounds.around, entry.kind == :dent)
  })

  // A halo reaches half the spacing limit, so two of them overlap just when their dents are close.
  for i, group in assessed.groups key i {
    <g class="halo {tone(assessed.standings[i].status)}" stroke-width={chart.limits.spacing}>
      for dent in group.dents key dent.entry.number {
        <polygon points={points(dent.entry.outline)}/>
      }
    </g>
  }
  for entry in @entries {
    <g
      class="mark {tone(assessed.status_on(entry.number))}"
      data-entry={entry.number}
      on.pointerdown={on.touch(entry.number)}
    >
      <polygon class="reach" points={points(entry.outline)}/>
      <polygon class="outline" points={points(entry.outline)}/>
      if entry.kind == :repair { <PatchRivets bounds={entry.outline.bounds}/> }
    </g>
  }
}

pub view Links(assessed: Assessment) {
  for i, pair in assessed.neighbors key i {
    (from, to) = (pair.gap.from, pair.gap.to)
    <line
      class="neighbors"
      x1={to_mm(from.x)}
      y1={to_mm(from.y)}
      x2={to_mm(to.x)}
      y2={to_mm(to.y)}
    />
  }
}

view PatchRivets(bounds: Bounds) {
  inset = 18

  if min(bounds.along, bounds.around) < 4 * inset { return }

  (left, right) = (bounds.left + inset, bounds.right() - inset)
  (top, bottom) = (bounds.top + inset, bounds.bottom() - inset)
  corners = [(left, top), (right, top), (right, bottom), (left, bottom)]

  for i, (x1, y1) in corners key i {
    (x2, y2) = corners[(i + 1) % 4]
    rivet_count = (x2 - x1 + y2 - y1).abs() / 28
    <line class="patch-rivets" x1={x1} y1={y1} x2={x2} y2={y2} pathLength={rivet_count}/>
  }
}

// The class that gives an entry its color. A repair has no result.
pub table tone(given: Status?) -> Literal {
  some(:review)     => "review"
  some(:ordered)    => "ordered"
  some(:incomplete) => "incomplete"
  some(:accepted)   => "accepted"
  some(:pass)       => "pass"
  some(:repaired)   => "repaired"
  none              => "recorded"
}
