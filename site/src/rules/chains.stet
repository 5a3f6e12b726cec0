// Sorts things into groups, given which pairs of them are linked. A thing is known by its position.

pub type Link = (Size, Size)

// Whether the two ends of every link have the same value.
pub spec fn keeps_together(values: [Int], links: [Link]) -> Bool {
  every link in links { values.get(link.0) == values.get(link.1) }
}

// Gives each thing a label, which it shares with just those that a chain of links leads to.
pub fn labels(count: Size, links: [Link]) -> List<Int> {
  require links.all(link => link.0 < count and link.1 < count)
  claim result.size == count and keeps_together(result, links)

  // No group is larger than it has to be: any way to split one would cut a link.
  claim every parts: List<Int> {
    if keeps_together(parts, links) { splits_no_group(parts, result) }
  }

  var found: List<Int> = List.filled_by(count, i => i)
  for done, link in links {
    // Each link joins the labels at its ends.
    invariant found.size == count and keeps_together(found, links[..done])

    // Nothing else joins any.
    invariant every parts: List<Int> {
      if keeps_together(parts, links) { splits_no_group(parts, found) }
    }

    (kept, dropped) = (found[link.0], found[link.1])
    if kept != dropped {
      found = found.map(label => if label == dropped { kept } else { label })
    }
  }

  found
}

pub spec fn splits_no_group(parts: [Int], groups: [Int]) -> Bool {
  every i in 0..groups.size {
    every j in 0..groups.size {
      if groups[i] == groups[j] { parts.get(i) == parts.get(j) }
    }
  }
}

// Returns a list of the things for each label, and which of those lists each thing went into.
pub fn gather<T: Copy + Owned + Equal>(things: [T], labels: [Int]) -> (List<List<T>>, List<Int>) {
  require labels.size == things.size
  claim result.1.size == things.size
  claim every position in result.1 { 0 <= position < result.0.size }
  claim every i, thing in things { result.0[result.1[i]].has(thing) }
  claim every position, list in result.0 { are_all_labeled(list, things, result.1, position) }
  claim splits_no_group(labels, result.1) and splits_no_group(result.1, labels)

  var distinct = List<Int>()
  for label in labels {
    invariant every j in 0..distinct.size {
      every i in 0..j { distinct[i] != distinct[j] }
    }

    if not distinct.has(label) { distinct.push(label) }
  }

  lists = distinct.map(label => labeled(things, labels, label))
  (lists, labels.map(label => Int(distinct.find(label) else panic("a label was lost"))))
}

// Whether each of `chosen` is one of the things that have this label.
pub spec fn are_all_labeled<T: Equal>(chosen: [T], things: [T], labels: [Int], label: Int) -> Bool {
  every one in chosen {
    any i, thing in things { thing == one and labels.get(i) == label }
  }
}

fn labeled<T: Copy + Owned + Equal>(things: [T], labels: [Int], label: Int) -> List<T> {
  require labels.size == things.size
  claim every i, thing in things {
    if labels[i] == label { result.has(thing) }
  }

  claim are_all_labeled(result, things, labels, label)

  var found = List<T>()
  for i, thing in things {
    if labels[i] == label { found.push(thing) }
  }

  found
}

expect gather([10, 20, 30], [7, 3, 7]) == ([[10, 30], [20]], [0, 1, 0])

expect labels(0, []).is_empty()
expect labels(3, []) == [0, 1, 2]
expect labels(4, [(0, 1), (1, 3)]) == [0, 0, 2, 0]

test "a late link joins two chains" {
  expect labels(6, [(0, 1), (3, 4), (2, 3), (1, 4)]) == [0, 0, 0, 0, 0, 5]
}
