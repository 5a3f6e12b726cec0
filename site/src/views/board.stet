// The drawing that people work on.
import page
import ../drawing/dimensions { Dimensions }
import ../drawing/handles { Handles }
import ../drawing/lettering { LeftOff }
import ../drawing/sheet { Sheet }
import ../rules/gesture { Pen }
import ../rules/tags
import ../state/commands
import ../state/pointer
import ../state/preview
import ../state/selection
import ../state/viewport

pub view Board() {
  live layout = tags.place(preview.shown.entries, viewport.current, chosen: selection.entry?.number)

  task follow_size {
    await page.watch_rect("#board", box => if box is some(seen) {
      viewport.resize(seen.width, seen.height)
    })
  }

  <div id="board" class.drawing={pointer.pen is not none}>
    <Sheet
      id="sheet"
      role="application"
      tabindex="0"
      aria-label="Unrolled fuselage"
      chart={preview.shown}
      assessed={preview.assessed}
      camera={viewport.current}
      layout={@layout}
      on.keydown={commands.press_on_sheet(event)}
      on.touch={pointer.touch(:move(value))}
      on.pointerdown={pointer.press(event)}
      on.pointermove={pointer.move(event)}
      on.pointerup={pointer.lift(event)}
      on.pointercancel={pointer.abandon()}
      on.wheel={pointer.turn_wheel(event)}
    >
      if selection.entry is some(entry) {
        <Dimensions assessed={preview.assessed} number={entry.number} camera={viewport.current}/>
        <Handles
          entry={entry}
          camera={viewport.current}
          on.touch={pointer.touch(:resize(entry.number, value))}
        />
      }
    </Sheet>
  </div>
  <p class="hint">
    <span class.wide-only={@layout.left_off > 0 and pointer.pen is none}>{hint(pointer.pen)}</span>
    <LeftOff layout={@layout}/>
  </p>
}

table hint(pen: Pen?) -> Str {
  none            => "Choose a mark to inspect it, or drag it. Drag bare skin to roll the fuselage. Scroll or pinch to zoom."
  some(:oval)     => "Drag across the dent, or just click to place one. Then enter its depth."
  some(:freehand) => "Drag all the way around the edge of the dent. Then enter its depth."
  some(:patch)    => "Drag from one corner of the patch to the other."
}
