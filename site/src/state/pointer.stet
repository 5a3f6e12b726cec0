// What the mouse or the fingers are doing on the sheet.
import extra/gestures
import widgets/toasts
import ../rules/chart { max_entries }
import ../rules/gesture { Gesture, Job, Pen }
import ../rules/spots { Spot }
import ./preview
import ./selection
import ./viewport

// With no pen, a press takes hold of an entry, or else of the view.
pub var pen: Pen? = none

var pointers = gestures.Pointers.new()

// A press reaches the thing that's under it first, which calls `touch`, and then the sheet.
var touched: Job? = none

// A press is followed from its start, though it isn't shown while it could still be a click.
data Press { id: Int, gesture: Gesture }

var held: Press? = none

pub fn take_up(new_pen: Pen?) {
  abandon()
  @pen = new_pen
  if new_pen is not none { Window.focus("sheet") }
}

pub fn touch(job: Job) { @touched = job }

pub fn press(event: PointerEvent) {
  offered = @touched.take()
  if event.button != 0 { return }
  if event.touch or event.pen { take_focus(event) }
  viewport.hold_still()
  @pointers.press(event)
  preview.discard()
  @held = none

  // A second finger turns whatever the first was doing into a pinch.
  if @pointers.count() > 1 { return }
  spot = spot_under(event)
  if @pen is some(pen) and viewport.current.has_skin_at(spot.x, spot.y) {
    @held = Press { id: event.id, gesture: Gesture(:draw(pen), spot) }
  } else if offered is some(job) {
    @held = Press { id: event.id, gesture: Gesture(job, spot) }
  }
}

// The browser would move the focus only after a tap has ended. By then, a field that was being
// typed in may have gone without reporting its change.
fn take_focus(event: PointerEvent) {
  event.prevent_default()
  Window.focus("sheet")
}

pub fn move(event: PointerEvent) {
  motion = @pointers.move(event)
  if edit @held is some(held) {
    if held.id == event.id { held.gesture.extend(spot_under(event)) }
    if motion is not none { preview.show(held.gesture) }
  } else {
    viewport.follow(motion else return)
  }
}

pub fn lift(event: PointerEvent) {
  was_tap = @pointers.lift(event)
  Press { gesture, .. } = @held.take() else {
    if was_tap { selection.clear() }
    return
  }

  if preview.is_open { return finish(gesture) }
  if gesture.as_click() is some(click) { return finish(click, was_click: true) }
  toasts.show("Nothing was marked. Zoom in, and drag all the way around the dent.")
}

// Marks the middle of the view with the pen's usual size.
pub fn mark_middle() {
  (x, y) = (viewport.current.x.to_int_clamped(), viewport.current.y.to_int_clamped())
  finish(Gesture(:place(@pen else return), Spot { x, y }))
}

fn finish(gesture: Gesture, was_click: Bool = false) {
  changed = preview.keep(gesture)
  if gesture.job is :draw(used) | :place(used) {
    if changed is some(number) { selection.choose_new(number, was_click) }
    put_down(used, has_drawn: changed is not none)
  } else {
    selection.choose(changed else return)
  }
}

fn put_down(used: Pen, has_drawn: Bool) {
  @pen = none
  if not has_drawn {
    toasts.show("A chart holds up to {max_entries} entries.", kind: :warning)
  } else if used.kind == :dent {
    Window.focus("depth")
  }
}

// Drops the press, and leaves the chart as it was.
pub fn abandon() {
  @pointers = gestures.Pointers.new()
  @held = none
  preview.discard()
}

pub fn turn_wheel(event: PointerEvent) {
  event.prevent_default()
  if @held is none { viewport.follow(gestures.wheel(event, always_zooms: true)) }
}

fn spot_under(event: PointerEvent) -> Spot {
  (x, y) = viewport.current.to_skin(event.x, event.y)
  Spot { x: x.round().to_int_clamped(), y: y.round().to_int_clamped() }
}
