// The drawing that people work on.
import page
import ../drawing/sheet { Sheet }
import ../state/logbook
import ../state/pointer
import ../state/viewport

pub view Board() {
  task follow_size {
    await page.watch_rect("#board", box => if box is some(seen) {
      viewport.resize(seen.width, seen.height)
    })
  }

  <div id="board">
    <Sheet
      id="sheet"
      aria-label="Unrolled fuselage"
      chart={logbook.saved}
      assessed={logbook.assessed}
      camera={viewport.current}
      on.touch={pointer.touch(value)}
      on.pointerdown={pointer.press(event)}
      on.pointermove={pointer.move(event)}
      on.pointerup={pointer.lift(event)}
      on.pointercancel={pointer.cancel(event)}
      on.wheel={pointer.turn_wheel(event)}
    />
  </div>
}
