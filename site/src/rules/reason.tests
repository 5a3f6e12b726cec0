import ./cases { row_on_border }

test "a reason gives every fault, and says which depths are missing" {
  expect in_brief(row_on_border([3.0, none]))
    == "The group is too deep, too sharp and too near rivets. Measure the depth of D2."
  expect in_brief(row_on_border([none, none, none, 1.0, none, none, none]))
    == "The group is too near rivets. Measure the depth of 6 of its dents."
}

test "a full reason gives each figure after the whole of the reason" {
  expect in_full(row_on_border([none, 2.4, 3.0, 3.0]), limits.standard)
    == "The group is too deep, too sharp and too near rivets. Measure the depth of D1. "
      + "D3 is 3.00 mm deep (side max 2.00). D3's width ÷ depth is 20 (side min 30). "
      + "D1 is 0 mm from S6R (side min 20)."
}
