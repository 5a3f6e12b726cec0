// The fields of the chosen entry. There's nothing to submit, since each saves what it's given.
import ../rules/chart { Entry }
import ../rules/fuselage { Bounds, Extent, X, Y }
import ../rules/limits { read_depth }
import ../state/session

// Text that isn't a depth clears the saved one, so an old figure can't pass in place of a mistyped
// one.
pub view DepthField(entry: Entry) {
  var typed = ""

  // What was typed gives way if something else changes the depth, as Undo does.
  live text = if read_depth(@typed) == entry.depth { @typed } else { entry.depth?.text() else "" }
  live is_wrong = entry.depth is none and not @text.is_blank()

  fn enter(entered: Str) {
    @typed = entered
    session.book.change_entry(
      entry.number,
      it => it.depth = read_depth(entered),
      is_keystroke: true,
    )
  }

  <div>
    <label>
      "Depth (mm)"
      <input
        id="depth"
        inputmode="decimal"
        autocomplete="off"
        placeholder="Not measured"
        aria-invalid={@is_wrong}
        aria-describedby="depth-problem"
        value={@text}
        on.input={enter(value)}
      />
    </label>
    <small id="depth-problem" class="danger">
      if @is_wrong {
        "This counts as not measured. Enter 0.01 to 99.99, with up to two decimals."
      }
    </small>
  </div>
}

pub view RemarksField(entry: Entry) {
  <label>
    "Remarks"
    <textarea
      rows="1"
      placeholder="What caused it? Is the paint cracked?"
      value={entry.remarks}
      on.input={session.book.change_entry(
        entry.number,
        it => it.remarks = copy value,
        is_keystroke: true,
      )}
    ></textarea>
  </label>
}

pub view BoundsFields(entry: Entry) {
  live bounds = entry.outline.bounds

  fn place(x: X, y: Y, along: Extent, around: Extent) {
    session.book.change_entry(
      entry.number,
      it => it.outline.bounds = Bounds.centered(x, y, along, around),
    )
  }

  (x, y, along, around) = (@bounds.center_x(), @bounds.center_y(), @bounds.along, @bounds.around)

  <div class="pairs">
    <label>
      "Aft of FR1" <input inputmode="numeric" value={x} on.change={place(value, y, along, around)}/>
    </label>
    <label>
      "Around from seam"
      <input inputmode="numeric" value={y} on.change={place(x, value, along, around)}/>
    </label>
    <label>
      "Size along" <input inputmode="numeric" value={along} on.change={place(x, y, value, around)}/>
    </label>
    <label>
      "Size around"
      <input inputmode="numeric" value={around} on.change={place(x, y, along, value)}/>
    </label>
  </div>
}
