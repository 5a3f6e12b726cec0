// The limits table, which has a row for each rule and a column for each zone.
import fields
import extra/data_table
import widgets/toasts
import ../rules/fuselage { Zone }
import ../rules/limits { Limits, read_depth }
import ../rules/verdict { Rule }
import ../state/session
import ./overview { Totals }

pub data RuleRow { rule: Rule, title: Text }
pub RuleRow is fields.Fields

const rows = Rule.all.map(rule => RuleRow { rule, title: rule.title() })

pub view LimitsTable(figure: view(RuleRow, Zone)) {
  live columns = [data_table.column("title", "Limit", sortable: false, cell_class: "wrap")]
    + Zone.all.map(zone => data_table.column(zone.name, zone.label, numeric: true, has_data: false))
  live table = data_table.table(rows, row => row.title, @columns)

  <data_table.Table table={@table} label="Limits" cards={false} class="limits-table">
    view cell(row, field) {
      if Zone.from_name(field) is some(zone) { figure(row, zone) } else { {row.title} }
    }
  </data_table.Table>
}

pub view LimitsEditor() {
  live current = session.book.saved.limits

  <Totals/>
  <label>
    "Spacing limit (mm)"
    <input
      inputmode="numeric"
      value={@current.spacing}
      on.change={session.book.change(it => it.limits.spacing = value)}
    />
  </label>
  <p class="note">
    "Dents closer than this are assessed as one, and so are chains of them. Each halo on the drawing reaches half this far."
  </p>
  <LimitsTable>
    view figure(row, zone) { <LimitField row={row} zone={zone}/> }
  </LimitsTable>
  <p class="note">
    "Lengths are in millimeters, and a figure that equals its limit passes. A group that touches several zones gets the strictest of each limit. All of these are made up."
  </p>
  <p class="note">
    "A minimum of 0 switches that limit off, even for a dent on a patch or across a frame."
  </p>
  <button
    disabled={@current == limits.standard}
    on.click={session.book.change(it => it.limits = limits.standard)}
  >
    "Restore the standard limits"
  </button>
}

view LimitField(row: RuleRow, zone: Zone) {
  live allowed = session.book.saved.limits.for_zone(zone)

  fn set(change: fn(edit Limits)) {
    session.book.change(it => change(edit it.limits.for_zone(zone)))
  }

  fn set_depth(text: Str) {
    if read_depth(text) is some(depth) {
      set(it => it.max_depth = depth)
    } else {
      toasts.show("The limit hasn't changed. Enter 0.01 to 99.99.", kind: :warning)
    }
  }

  <label>
    <span class="sr-only">"{row.title}, {zone.name}"</span>
    match row.rule {
      :depth => <input
        inputmode="decimal"
        value={@allowed.max_depth.text()}
        on.change={set_depth(value)}
      />
      :span => <input
        inputmode="numeric"
        value={@allowed.max_span}
        on.change={set(it => it.max_span = value)}
      />
      :ratio => <input
        inputmode="numeric"
        value={@allowed.min_ratio}
        on.change={set(it => it.min_ratio = value)}
      />
      :rivets => <input
        inputmode="numeric"
        value={@allowed.min_to_rivets}
        on.change={set(it => it.min_to_rivets = value)}
      />
      :repair => <input
        inputmode="numeric"
        value={@allowed.min_to_repair}
        on.change={set(it => it.min_to_repair = value)}
      />
    }
  </label>
}
