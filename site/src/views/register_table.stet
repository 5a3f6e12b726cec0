// The register's lines, with those that need an engineer first.
import locale
import extra/data_table { Query, column }
import ../drawing/marks { tone }
import ../rules/chart { max_entries }
import ../rules/register { Line }
import ../state/screen
import ../state/selection
import ../state/session

pub view RegisterTable() {
  // There's one page and no filter, so that a printout can't leave an entry out.
  var query = Query { page_size: max_entries }

  live columns = [
    column("number", "Entry"),
    column("status", "Result", cell_class: "wrap"),
    column("decision", "Decision", cell_class: "wrap"),
    column("location", "Location", sortable: false, cell_class: "wrap"),
    column("size", "Size", sortable: false, numeric: true),
    column("depth", "Depth"),
    column("to_rivets", "To rivets"),
    column("to_repair", "To repair"),
    column("group", "Group"),
    column("remarks", "Remarks", sortable: false, cell_class: "wrap"),
  ]
  live lines = register.lines(session.book.saved, session.assessed)
  live table = data_table.table(
    @lines,
    line => line.tag,
    @columns,
    @query,
    default_sort: "status",
    on.query: @query = value,
  )

  <data_table.Table
    table={@table}
    label="Damage register"
    empty="No damage has been recorded."
    cards={false}
    class="register-table pin-first"
  >
    view cell(line, field) { <Cell line={line} field={field}/> }
  </data_table.Table>
}

view Cell(line: Line, field: Str) {
  match field {
    "number" => <button
      class="plain entry-tag {tone(line.status)}"
      aria-label="Show {line.tag} on the chart"
      on.click={show(line.number)}
    >
      {line.tag}
    </button>
    "status" => {
      <strong class={tone(line.status)}>{line.result()}</strong>
      <small>{line.reason}</small>
    }
    "decision" => if line.decided_on is some(day) {
      {line.decision}
      <small class="remarks">"{line.engineer}, {locale.date(day)}"</small>
      <small class="remarks">{line.note}</small>
      if line.repaired_on is some(closed) {
        <small>"Repaired by {line.patch}, {locale.date(closed)}"</small>
      }
    }
    "location" => {
      <span class="place">{line.location}</span>
      <small>{line.directions}</small>
    }
    "size" => "{line.size}"
    "depth" => <Figure figure={line.depth?.text()} note=""/>
    "to_rivets" => <Figure figure={line.to_rivets.map(mm => "{mm}")} note={line.rivet_row}/>
    "to_repair" => <Figure figure={line.to_repair.map(mm => "{mm}")} note={line.repair}/>
    "group" => if line.span is some(span) {
      <Figure figure={line.group} note="spans {span}"/>
    }
    else => <span class="remarks">{line.remarks}</span>
  }
}

view Figure(figure: Text?, note: Str) {
  {figure else "–"}
  <small class="source">{note}</small>
}

fn show(number: Int) {
  screen.open(:chart)
  selection.go_to(number)
  selection.focus_panel()
}
