// Which of the page's two screens is showing.
import ./pointer

pub table Screen | label: Str {
  chart          | "Chart"
  register       | "Register"
}

pub var current = Screen.chart
pub var is_help_open = false

pub fn show_help(is_open: Bool) { @is_help_open = is_open }

pub fn open(wanted: Screen) {
  pointer.take_up(none)
  @current = wanted
}
