// The panel beside the drawing.
import widgets/tabs
import ../state/selection { Panel }
import ./inspector { Inspector }
import ./limits_table { LimitsEditor }
import ./overview { Overview }

pub view SidePanel() {
  // With a tabindex, this takes the focus from anything inside it that's removed.
  <aside class="side-panel" tabindex="-1" on.keydown.escape={selection.focus_in_list()}>
    <tabs.Tabs
      id="panels"
      aria-label="Panels"
      items={Panel.all}
      selected={selection.panel}
      on.select={selection.open(value)}
    >
      view label(panel) { {panel.label} }
    </tabs.Tabs>
    <tabs.Panel
      id="panels"
      class="panel-body"
      key={(selection.panel, selection.entry?.number else 0)}
    >
      if selection.panel == :limits {
        <LimitsEditor/>
      } else if selection.entry is some(entry) {
        <Inspector entry={entry}/>
      } else {
        <Overview/>
      }
    </tabs.Panel>
  </aside>
}
