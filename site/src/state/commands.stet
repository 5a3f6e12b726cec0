// What the keys do.
import extra/gestures
import widgets/shortcuts
import ./pointer
import ./preview
import ./screen
import ./selection
import ./session
import ./viewport

pub type Command = select | dent | trace | repair | delete | cancel | undo | redo | help

pub const all: List<shortcuts.Command<Command>> = [
  shortcuts.Command { id: Command.select, label: "Select and move", keys: "v" },
  shortcuts.Command { id: Command.dent, label: "Mark an oval dent", keys: "d" },
  shortcuts.Command { id: Command.trace, label: "Trace a dent", keys: "t" },
  shortcuts.Command { id: Command.repair, label: "Mark an old repair", keys: "r" },
  shortcuts.Command { id: Command.delete, label: "Delete the chosen entry", keys: "delete" },
  shortcuts.Command { id: Command.cancel, label: "Cancel", keys: "escape" },
  shortcuts.Command { id: Command.undo, label: "Undo", keys: "mod+z" },
  shortcuts.Command { id: Command.redo, label: "Redo", keys: "mod+shift+z" },
  shortcuts.Command { id: Command.help, label: "Help", keys: "?" },
]

var listener = shortcuts.Listener()

live available = all.filter(command => screen.current == :chart or command.id == :help)

pub fn press(event: KeyEvent) {
  match @listener.press(event, @available) else return {
    :select => pointer.take_up(none)
    :dent => pointer.take_up(:oval)
    :trace => pointer.take_up(:freehand)
    :repair => pointer.take_up(:patch)
    :cancel => if preview.is_open or pointer.pen is not none {
      pointer.take_up(none)
    } else {
      selection.clear()
    }
    :help => screen.show_help(true)

    // In the middle of a drag, these take back just the drag.
    :delete | :undo | :redo if preview.is_open => pointer.abandon()
    :delete => selection.delete()
    :undo => session.book.step_back()
    :redo => session.book.step_forward()
  }
}

// These keys work while the drawing has the focus.
pub fn press_on_sheet(event: KeyEvent) {
  if preview.is_open or event.ctrl or event.meta or event.alt { return }
  if event.key == "Enter" {
    pointer.mark_middle()
  } else if event.key == "Backspace" {
    // This is the key that a Mac calls Delete.
    selection.delete()
  } else if selection.entry is some(entry)
      and pointer.pen is none
      and arrow(event.key) is some((x, y)) {
    mm = if event.shift { 50 } else { 5 }
    session.book.change_entry(
      entry.number,
      it => it.outline.bounds = it.outline.bounds.moved(x * mm, y * mm),
      is_keystroke: true,
    )
  } else {
    viewport.follow(
      gestures.key(event, viewport.current.width, viewport.current.height) else return
    )
  }

  event.prevent_default()
}

table arrow(name: Str) -> (Int, Int)? {
  "ArrowLeft"  => (-1, 0)
  "ArrowRight" => (1, 0)
  "ArrowUp"    => (0, -1)
  "ArrowDown"  => (0, 1)
  else         => none
}
