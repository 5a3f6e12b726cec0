// What the mouse or the fingers are doing on the sheet.
import extra/gestures
import ./selection
import ./viewport

var pointers = gestures.Pointers.new()

// A press reaches the thing that's under it first, which calls `touch`, and then the sheet.
var touched: Int? = none
var pressed: Int? = none

pub fn touch(number: Int) { @touched = number }

pub fn press(event: PointerEvent) {
  @pressed = @touched.take()
  if event.button != 0 { return }
  viewport.hold_still()
  @pointers.press(event)
}

pub fn move(event: PointerEvent) { viewport.follow(@pointers.move(event) else return) }

pub fn lift(event: PointerEvent) {
  if not @pointers.lift(event) { return }
  if @pressed is some(number) { selection.choose(number) } else { selection.clear() }
}

pub fn cancel(event: PointerEvent) { @pointers.cancel(event) }

pub fn turn_wheel(event: PointerEvent) {
  event.prevent_default()
  viewport.follow(gestures.wheel(event, always_zooms: true))
}
