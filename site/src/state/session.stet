// Opens the page's logbook, and keeps up to date what follows from its chart.
import ../rules/assessment { assess }
import ../rules/widths { Widths }
import ./decision_form
import ./logbook { Cause }

pub live book = logbook.open(on.change: follow(value))

// This can't be a live value, since each is made from the one before.
pub var known_widths = Widths().updated(@book.saved)
pub live assessed = assess(@book.saved, known: @known_widths)

fn follow(cause: Cause) {
  @known_widths = @known_widths.updated(@book.saved)
  decision_form.follow(@book.saved, cause)
}
