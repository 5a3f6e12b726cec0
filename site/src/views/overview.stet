// What the side panel shows while no entry is chosen.
import ../drawing/airframe { Airframe }
import ../drawing/marks { tone }
import ../rules/status { Status }
import ../rules/structure
import ../state/preview
import ../state/selection
import ../state/viewport

pub view Overview() {
  <Airframe chart={preview.shown} assessed={preview.assessed} facing={viewport.current.y}/>
  <Totals/>
  if preview.shown.entries.is_empty() {
    <p class="empty">
      "The skin is clean. Choose a tool above the drawing, and mark the first dent."
    </p>
  }
  <ul class="entries" aria-label="Entries">
    for entry in preview.shown.entries {
      given = preview.assessed.status_on(entry.number)
      <li>
        <button id="entry-{entry.number}" class="plain {tone(given)}" on.click={open(entry.number)}>
          <b class="entry-tag">{entry.tag()}</b>
          <span>
            <strong>{status.label_of(given)}</strong>
            <small>{structure.location(entry.outline.bounds)}</small>
          </span>
          if entry.kind == :dent and entry.depth is some(depth) { <small>"{depth} mm deep"</small> }
        </button>
      </li>
    }
  </ul>
}

fn open(number: Int) {
  selection.go_to(number)
  selection.focus_panel()
}

pub view Totals() {
  <dl class="totals">
    for given in Status.all {
      <div class={tone(given)}>
        <dt>{given.label}</dt><dd>{preview.assessed.judged(given).size}</dd>
      </div>
    }
  </dl>
}
