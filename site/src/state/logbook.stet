// The chart, which is saved in the browser.
import storage
import ../rules/assessment { assess }
import ../rules/example { example_chart }

live store = storage.slot("dent-chart", example_chart())

pub live saved = @store.value
pub live assessed = assess(@saved)
