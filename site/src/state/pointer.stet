// What the mouse or the fingers are doing on the sheet.
import extra/gestures
import ./viewport

var pointers = gestures.Pointers.new()

pub fn press(event: PointerEvent) {
  if event.button != 0 { return }
  viewport.hold_still()
  @pointers.press(event)
}

pub fn move(event: PointerEvent) { viewport.follow(@pointers.move(event) else return) }

pub fn lift(event: PointerEvent) { @pointers.lift(event) }

pub fn cancel(event: PointerEvent) { @pointers.cancel(event) }

pub fn turn_wheel(event: PointerEvent) {
  event.prevent_default()
  viewport.follow(gestures.wheel(event, always_zooms: true))
}
