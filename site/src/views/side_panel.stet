// The panel beside the drawing.
import ../state/selection
import ./inspector { Inspector }
import ./overview { Overview }

pub view SidePanel() {
  <aside class="side-panel">
    <div class="panel-body" tabindex="-1" key={selection.entry?.number else 0}>
      if selection.entry is some(entry) { <Inspector entry={entry}/> } else { <Overview/> }
    </div>
  </aside>
}
