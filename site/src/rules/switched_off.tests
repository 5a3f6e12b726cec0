test "each minimum of 0 is said to be off in its own zones, and a maximum of 0 isn't" {
  var table = limits.standard
  table.crown.max_span = 0
  expect note(table) == ""
  table.belly.min_ratio = 0
  table.crown.min_to_repair = 0
  table.side.min_to_repair = 0
  expect note(table)
    == "The sharpness limit is off for the belly, where its minimum is 0. "
      + "The repair limit is off for the crown and side, where its minimum is 0."
}
