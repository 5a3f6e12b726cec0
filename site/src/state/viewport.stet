// Where the person is looking.
import ../rules/camera { Camera }

pub var current = Camera { width: 900.0, height: 640.0 }

pub fn resize(width: F64, height: F64) {
  if width > 0.0 and height > 0.0 { @current = Camera { ..@current, width, height }.settled() }
}
