// Which of the page's two screens is showing.
import ./pointer

pub table Screen | label: Str {
  chart          | "Chart"
  register       | "Register"
}

pub var current = Screen.chart

pub fn open(wanted: Screen) {
  pointer.take_up(none)
  @current = wanted
}
