import ./shapes { box, oval }

fn two_entries() -> Chart {
  var chart = Chart()
  _ = chart.add(:dent, oval(100, 100, 50, 50))
  _ = chart.add(:repair, box(300, 100, 50, 50))
  chart
}

test "a removed entry's number isn't used again" {
  var chart = two_entries()
  chart.remove(2)
  _ = chart.add(:dent, oval(500, 100, 50, 50))
  expect chart.entries.map(entry => entry.tag()) == ["D1", "D3"]
}

test "an update doesn't bring back an entry that has gone" {
  var chart = two_entries()
  first = copy chart.entries[0]
  chart.update(Entry { ..first, depth: 1.25 })
  expect chart.entries.map(entry => entry.depth) == [1.25, none]
  chart.remove(1)
  chart.update(first)
  expect chart.find(1) is none and chart.entries.size == 1
}

test "a chart reads back as it was saved" (outline: Outline, depth: Depth?, remarks: Text) {
  var chart = two_entries()
  chart.update(Entry { number: 1, kind: :dent, outline, depth, remarks })
  expect json.try_decode<Chart>(json.encode(chart)) == chart
}

test "a saved chart that breaks a rule is refused" {
  (right, wrong) = each(
    (`"number":2`, `"number":1`),
    (`"next_number":3`, `"next_number":2`),
    (`"left":300`, `"left":5990`),
    (`"remarks":""`, `"depth":0`),
    (`"spacing":100`, `"spacing":0`),
  )
  expect json.try_decode<Chart>(json.encode(two_entries()).replace(right, wrong)) is none
}
