// Puts right an entry that was marked with the wrong tool.
import ../rules/chart { Entry, Kind }
import ../state/session

pub view KindButton(entry: Entry) {
  fn change_to(kind: Kind) {
    session.book.change(chart => chart.change_kind(entry.number, kind))
    Window.focus("change-kind")
  }

  other: Kind = if entry.kind == :dent { :repair } else { :dent }

  // With a tabindex, this takes the focus from a button that Undo or another tab replaces.
  <div class="row" tabindex="-1">
    if entry.can_change_kind() {
      // The key makes each kind's button another control, so a double click can't change it back.
      <button id="change-kind" key={other} class="small" on.click={change_to(other)}>
        "Change to a {other.name}"
      </button>
    } else {
      <button class="small" disabled>"Change to a repair"</button>
      <small class="muted">"Not while it has a repair order."</small>
    }
  </div>
}
