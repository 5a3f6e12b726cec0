// The damage register has a line for each entry on the chart.
import csv
import fields
import time
import ./assessment { Assessment }
import ./chart { Chart, Entry }
import ./decision_words
import ./limits { Depth }
import ./reason
import ./standing { Standing }
import ./status { Status }
import ./structure
import ./survey { Dent, Group }

// The clearances and the decision are the dent's own. The span, the status and the reason are its
// group's.
pub data Line {
  number: Int,
  tag: Text,
  location: Text,
  directions: Text,
  size: Text,
  remarks: Text,
  depth: Depth? = none,
  to_rivets: Int? = none,
  rivet_row: Text = "",
  to_repair: Int? = none,
  repair: Text = "",
  group: Text = "",
  span: Int? = none,
  status: Status? = none,
  reason: Text = "",
  decision: Text = "",
  engineer: Text = "",
  decided_on: time.Date? = none,
  note: Text = "",
  patch: Text = "",
  repaired_on: time.Date? = none,
}

pub Line is fields.Fields

pub fn Line.result(self) -> Text { status.label_of(@status) }

pub fn lines(chart: Chart, assessed: Assessment) -> List<Line> {
  // Each entry has one line, in the chart's order, with the result that the drawing shows.
  claim result.size == chart.entries.size
  claim every i, entry in chart.entries {
    is_about(result[i], entry) and result[i].status == assessed.status_on(entry.number)
  }

  claim every i, entry in chart.entries {
    every position, dent in assessed.dents {
      if dent.entry == entry {
        at = assessed.group_of[position]
        reports(result[i], dent, assessed.groups[at])
          and result[i].reason == reason_for(assessed.groups[at], assessed.standings[at], chart)
      }
    }
  }

  names = group_names(assessed.groups)
  reasons = List.filled_by(assessed.groups.size, i => {
    reason_for(assessed.groups[i], assessed.standings[i], chart)
  })

  chart.entries.map(entry => line_for(entry, assessed, names, reasons))
}

fn reason_for(group: Group, standing: Standing, chart: Chart) -> Text {
  var sentences = decision_words.on_group(group, standing, chart.entries)
  sentences.insert(0, reason.in_full(group, chart.limits))
  sentences.join(" ")
}

spec fn is_about(line: Line, entry: Entry) -> Bool {
  line.number == entry.number
    and line.remarks == entry.remarks
    and line.location == structure.location(entry.outline.bounds)
}

spec fn reports(line: Line, dent: Dent, group: Group) -> Bool {
  line.span == group.span
    and line.depth == dent.entry.depth
    and line.to_rivets == dent.rivets.gap.mm
    and line.to_repair == dent.repair?.gap.mm
    and has_own_decision(line, dent.entry)
}

spec fn has_own_decision(line: Line, dent: Entry) -> Bool {
  if dent.decision?.signature is some(given) {
    line.engineer == given.engineer and line.decided_on == given.date and line.note == given.note
  } else {
    line.engineer == "" and line.decided_on is none and line.note == ""
  }
}

fn group_names(groups: [Group]) -> List<Text> {
  var names = List<Text>(), named = 0
  for group in groups {
    is_shared = group.dents.size > 1
    if is_shared { named += 1 }
    names.push(if is_shared { "G{named}" } else { "Alone" })
  }

  names
}

fn line_for(entry: Entry, assessed: Assessment, names: [Text], reasons: [Text]) -> Line {
  claim is_about(result, entry) and result.status == assessed.status_on(entry.number)
  claim every position, dent in assessed.dents {
    if dent.entry == entry {
      group = assessed.group_of[position]
      reports(result, dent, assessed.groups[group]) and reasons.get(group) == result.reason
    }
  }

  line = entry_line(entry)
  found = assessed.dents.find_where(dent => dent.entry.number == entry.number) else {
    is_repaired = assessed.status_on(entry.number) == :repaired
    return if is_repaired { repaired_line(line, entry) } else { line }
  }

  group = assessed.group_of[found]
  Line {
    ..dent_line(signed(line, entry), assessed.dents[found], assessed.groups[group]),
    group: names[group],
    status: assessed.standings[group].status,
    reason: reasons[group],
    decision: decision_words.own_decision(entry, assessed.standings[group].status),
  }
}

fn entry_line(entry: Entry) -> Line {
  bounds = entry.outline.bounds
  Line {
    number: entry.number,
    tag: entry.tag(),
    location: structure.location(bounds),
    directions: structure.directions(bounds),
    size: "{bounds.along} × {bounds.around}",
    remarks: entry.remarks,
  }
}

fn signed(take line: Line, dent: Entry) -> Line {
  signature = dent.decision?.signature else return line
  Line { ..line, engineer: signature.engineer, decided_on: signature.date, note: signature.note }
}

fn repaired_line(take line: Line, dent: Entry) -> Line {
  mark = dent.mark() else panic("a repaired dent has no mark")
  Line {
    ..signed(line, dent),
    depth: dent.depth,
    status: :repaired,
    reason: decision_words.repaired_reason(mark),
    decision: decision_words.own_decision(dent, :repaired),
    patch: decision_words.patch_tag(mark),
    repaired_on: mark.date,
  }
}

fn dent_line(take line: Line, dent: Dent, group: Group) -> Line {
  Line {
    ..line,
    depth: dent.entry.depth,
    to_rivets: dent.rivets.gap.mm,
    rivet_row: dent.rivets.name,
    to_repair: dent.repair?.gap.mm,
    repair: dent.repair?.name else "",
    span: group.span,
  }
}

const headings: List<Text> = [
  "Entry", "Result", "Reason", "Location", "Center", "Size (mm)", "Depth (mm)", "To rivets (mm)",
  "Rivet row", "To repair (mm)", "Repair", "Group", "Span (mm)", "Remarks", "Decision", "Engineer",
  "Decision date", "Decision note", "Repaired by", "Repair date",
]

// If any limit is off, a last column says so on every line, where sorting can't lose it.
pub fn to_csv(register: [Line], limits_off: Str = "") -> Text {
  var writer = csv.Writer.for_people(',')
  writer.write_row(if limits_off.is_empty() { headings } else { headings + ["Limits off"] })
  for line in register {
    var row: List<Text> = [
      line.tag, line.result(), line.reason, line.location, line.directions, line.size,
      line.depth?.text() else "", or_blank(line.to_rivets), line.rivet_row,
      or_blank(line.to_repair), line.repair, line.group, or_blank(line.span), line.remarks,
      line.decision, line.engineer, line.decided_on?.text() else "", line.note, line.patch,
      line.repaired_on?.text() else "",
    ]
    if not limits_off.is_empty() { row.push(limits_off) }
    writer.write_row(row)
  }

  // Excel needs this mark to read the file as UTF-8.
  "\u{feff}{writer.take_text()}"
}

fn or_blank(mm: Int?) -> Text {
  if mm is some(known) { "{known}" } else { "" }
}
