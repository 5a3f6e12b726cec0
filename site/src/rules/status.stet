// A dent's result, once any decision has been taken into account.
import ./verdict { Verdict }

// These are in the register's order.
pub table Status | label: Str        | sign: Str {
  review         | "Engineer review" | "!"
  ordered        | "Repair required" | "✕"
  incomplete     | "Depth missing"   | "?"
  accepted       | "Accepted"        | "△"
  pass           | "Within limits"   | "✓"
  repaired       | "Repaired"        | "■"
}

// A repair has no result.
pub fn label_of(given: Status?) -> Text { given?.label else "Old repair" }

// The result where no decision applies.
pub table of(verdict: Verdict) -> Status {
  :review     => :review
  :incomplete => :incomplete
  :pass       => :pass
}
