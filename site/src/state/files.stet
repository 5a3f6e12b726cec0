// Starting afresh, and moving charts in and out of the browser.
import browser
import json
import widgets/dialog
import widgets/toasts
import ../rules/chart { Chart }
import ../rules/example { example_chart }
import ../rules/register
import ../rules/switched_off
import ./pointer
import ./selection
import ./session
import ./viewport

// A browser has no room to save a chart that's larger than this.
const max_file_bytes = 5_000_000

pub fn download_chart() {
  Files.download(File([json.encode(session.book.saved)], "dent-chart.json"))
}

pub fn download_unreadable() {
  text = session.book.saved_text()
    else return toasts.show("That chart is no longer saved.", kind: :error)
  Files.download(File([text], "unreadable-dent-chart.json"))
}

pub fn download_register() {
  lines = register.lines(session.book.saved, session.assessed)
  text = register.to_csv(lines, limits_off: switched_off.note(session.book.saved.limits))
  Files.download(File([text], "damage-register.csv"))
}

// The limits are kept, since an instructor may have set them for the whole class.
pub fn start_blank() {
  var blank = Chart()
  blank.limits = session.book.saved.limits
  replace_with(blank)
}

pub fn start_example() { replace_with(example_chart()) }

pub action open(file: File) {
  restart if running

  text = if Files.size(file) <= max_file_bytes { await Files.read_text(file) } else { none }
  if json.try_decode<Chart>(text else "") is some(opened) {
    replace_with(opened)
  } else {
    toasts.show("That file isn't a dent chart, so nothing has changed.", kind: :error)
  }
}

action replace_with(next: Chart) {
  skip if running

  if session.book.saved != example_chart() and session.book.saved != Chart() {
    detail =
      "Undo can bring it back until you leave the page. To keep it for longer, download it first."
    if not await dialog.confirm(
      "Replace this chart?",
      detail: detail,
      accept: "Replace",
      is_destructive: true,
    ) {
      return
    }
  }

  pointer.take_up(none)
  selection.clear()
  session.book.replace(next)
  viewport.show_whole()
}
