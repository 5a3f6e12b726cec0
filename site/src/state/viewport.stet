// Where the person is looking.
import extra/gestures { Motion }
import ../rules/camera { Camera }
import ../rules/fuselage { Bounds }

const glide_ms = 320.0

pub var current = Camera { width: 900.0, height: 640.0 }

pub fn resize(width: F64, height: F64) {
  if width > 0.0 and height > 0.0 { @current = Camera { ..@current, width, height }.settled() }
}

pub fn follow(motion: Motion) {
  hold_still()
  @current = @current.panned(motion.dx, motion.dy).zoomed(motion.scale, motion.x, motion.y)
}

pub fn hold_still() { glide_to.stop() }

pub fn zoom_by(factor: F64) {
  follow(Motion { x: @current.width / 2.0, y: @current.height / 2.0, scale: factor })
}

pub fn show(bounds: Bounds) { glide_to(@current.close_up(bounds)) }
pub fn show_whole() { glide_to(@current.whole()) }

action glide_to(target: Camera) {
  restart if running

  start = copy @current
  began = await Window.next_frame()
  is_abrupt = Window.matches_media("(prefers-reduced-motion: reduce)")
  loop {
    now = await Window.next_frame()
    part = if is_abrupt { 1.0 } else { min((now - began) / glide_ms, 1.0) }
    reached = start.toward(target, part * (2.0 - part))

    // The window may have changed size on the way.
    @current = Camera { ..reached, width: @current.width, height: @current.height }.settled()
    if part == 1.0 { return }
  }
}
