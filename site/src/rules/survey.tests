import ./limits { Depth, standard }
import ./outline { Outline }
import ./shapes { box, oval }

fn dent(shape: Outline, depth: Depth?) -> Dent {
  measure(Entry { number: 1, kind: :dent, outline: shape, depth }, [])
}

test "the nearest repair may be over the seam" {
  repairs = [
    Entry { number: 2, kind: :repair, outline: box(100, 200, 100, 100) },
    Entry { number: 3, kind: :repair, outline: box(100, 3880, 100, 100) },
  ]
  measured = measure(Entry { number: 1, kind: :dent, outline: oval(120, 20, 60, 60) }, repairs)
  expect measured.repair?.name == "R3"
  expect measured.reading()
    == Reading { depth: none, width: 60, to_rivets: 45, to_repair: 40, is_on_opening: false }
}

test "a group that's in two zones has the stricter of each limit" {
  table = limits.Table { ..standard, belly: Limits { ..standard.belly, min_to_repair: 500 } }
  (on_side, on_belly) = (dent(oval(200, 650, 80, 80), 1.0), dent(oval(200, 520, 80, 80), 2.2))
  expect assess_together([on_belly], table).verdict == :pass

  group = assess_together([on_side, on_belly], table)
  expect group.zones == [:side, :belly] and group.span == 210
  expect group.allowed == Limits { ..standard.side, min_to_repair: 500 }
  expect group.broken == [:depth] and group.verdict == :review
}
