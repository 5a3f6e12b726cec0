// The drawing that people work on.
import page
import ../drawing/sheet { Sheet }
import ../rules/assessment { assess }
import ../rules/example { example_chart }
import ../state/pointer
import ../state/viewport

pub view Board() {
  live chart = example_chart()

  task follow_size {
    await page.watch_rect("#board", box => if box is some(seen) {
      viewport.resize(seen.width, seen.height)
    })
  }

  <div id="board">
    <Sheet
      id="sheet"
      aria-label="Unrolled fuselage"
      chart={@chart}
      assessed={assess(@chart)}
      camera={viewport.current}
      on.pointerdown={pointer.press(event)}
      on.pointermove={pointer.move(event)}
      on.pointerup={pointer.lift(event)}
      on.pointercancel={pointer.cancel(event)}
      on.wheel={pointer.turn_wheel(event)}
    />
  </div>
}
