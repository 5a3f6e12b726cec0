test "a depth reads back as it's shown, with a point or a comma" (depth: Depth) {
  expect read_depth("{depth}") == depth
  expect read_depth("{depth}".replace(".", ",")) == depth
}

test "a stray key anywhere in a depth makes it missing" (depth: Depth) {
  (text, stray) = ("{depth}", each("-", "+", "e", "_", ".", ",", "mm"))
  for at in 0..=text.size { expect read_depth("{text[..at]}{stray}{text[at..]}") is none }
}

expect read_depth(each("0.1e0", "1.5e1", "2.5e-1")) is none
