// A slow record of decisions, for the slow register's charts in model.tests. It follows the rules
// for decisions and repair marks in README.md. It keeps a whole copy of the chart with each
// decision, and never reads a decision from the real one.
import random
import time
import ./assessment { assess }
import ./cases
import ./chart { Chart, Entry, Kind }
import ./deciding
import ./decision { Signature }
import ./limits { Depth, Hundredths }
import ./model { chain_of, crowded_chart, faults_of, gap_between, limits_under, some_limits }
import ./outline { Outline, Shape }
import ./register
import ./shapes { box }
import ./fuselage

data Given { step: Int, is_order: Bool, seen: Chart, patch: Int? = none }

// Each dent's decision, by its number.
type Book = Map<Int, Given>

fn covers(patch: Entry, dent: Entry) -> Bool {
  (outer, inner) = (patch.outline.bounds, dent.outline.bounds)
  rows = List.filled_by(outer.around + 1, i => (outer.top + i) % 4000)
  patch.kind == :repair
    and outer.left <= inner.left
    and inner.left + inner.along <= outer.left + outer.along
    and rows.has(inner.top)
    and rows.has((inner.top + inner.around) % 4000)
}

// With three days in turn, a mark may be dated before its order, on the same day or after it.
fn day_of(step: Int) -> time.Date {
  cases.day.plus_days(step % 3) else panic("there's no such day")
}

fn is_repaired(dent: Entry, made: Chart, book: Book) -> Bool {
  made.entries.any(patch => book.get(dent.number)?.patch == patch.number and covers(patch, dent))
}

fn without_repaired(made: Chart, book: Book) -> Chart {
  var open = copy made
  for dent in made.entries {
    if is_repaired(dent, made, book) { open.remove(dent.number) }
  }

  open
}

// All that an acceptance depends on, in words.
fn facts(number: Int, open: Chart) -> List<Text> {
  chain = chain_of(open.find(number) else panic("the dent has gone"), open)
  applied = limits_under(chain, open).map(zone => zone.1)
  values = [
    applied.map(it => Int(it.max_depth.units)).min(),
    applied.map(it => Int(it.max_span)).min(),
    applied.map(it => Int(it.min_ratio)).max(),
    applied.map(it => Int(it.min_to_rivets)).max(),
    applied.map(it => Int(it.min_to_repair)).max(),
  ].map(value => value else panic("the chain is in no zone"))

  var found = chain.map(dent => "{place(dent)}, {dent.depth?.units else 0} deep")
  for i, (words, is_found) in faults_of(chain, open) {
    if is_found { found.push("{words} at {values[i]}") }
  }

  for patch in open.entries.filter(entry => entry.kind == :repair) {
    if chain.any(dent => gap_between(dent, patch) < values[4]) { found.push(place(patch)) }
  }

  found
}

fn place(entry: Entry) -> Text {
  bounds = entry.outline.bounds
  "{entry.number} at {bounds.left} {bounds.top} {bounds.along} {bounds.around}"
}

// The dent's result, and whether its group has a lapsed acceptance.
fn result_of(dent: Entry, open: Chart, book: Book) -> (Text, Bool) {
  if open.find(dent.number) is none { return ("Repaired", false) }
  chain = chain_of(dent, open)
  held = chain.filter_map(link => book.get(link.number))
  stands = book.get(dent.number) is some(own)
    and not own.is_order
    and held.count(given => given.step == own.step) == chain.size
    and facts(dent.number, own.seen) == facts(dent.number, open)
  result = if held.any(given => given.is_order) {
    "Repair required"
  } else if stands {
    "Accepted"
  } else if faults_of(chain, open).any(fault => fault.1) {
    "Engineer review"
  } else if chain.any(link => link.depth is none) {
    "Depth missing"
  } else {
    "Within limits"
  }

  (result, not stands and held.any(given => not given.is_order))
}

// An action's weight says how often it's drawn.
table Action | weight: Int {
  take_back  | 1
  mark       | 3
  withdraw   | 1
  order      | 3
  accept     | 4
}

const actions = Action.all.flat_map(each_one => List.filled(each_one.weight, each_one))

// Takes a decision, or a mark, in both the chart and the book.
fn decide(edit made: Chart, edit book: Book, dent: Entry, step: Int, choice: Action) {
  open = without_repaired(made, book)
  if choice == :take_back {
    if edit book.get(dent.number) is some(given) { given.patch = none }
    return deciding.take_back_mark(edit made, dent.number)
  }

  if choice == :mark {
    patch =
      made.entries.first_where(other => other.number > dent.number and covers(other, dent))?.number
    if edit book.get(dent.number) is some(given) {
      is_open = given.is_order and open.find(dent.number) is not none
      if is_open and patch is not none and step % 3 >= given.step % 3 { given.patch = patch }
    }

    return deciding.mark_repaired(edit made, dent.number, day_of(step))
  }

  if open.find(dent.number) is none { return }
  (chain, group) = (chain_of(dent, open), cases.group_of(made, dent.number))
  if choice == :withdraw {
    for link in chain { _ = book.swap_remove(link.number) }
    return deciding.withdraw(edit made, group)
  }

  is_order = choice == :order
  is_allowed = faults_of(chain, open).any(fault => fault.1)
    and (is_order or chain.all(link => link.depth is not none))
  for link in chain {
    if is_allowed { book[link.number] = Given { step, is_order, seen: open } }
  }

  signature = Signature { ..cases.stamp, date: day_of(step), note: "{step}" }
  if is_order {
    deciding.order_repair(edit made, group, signature)
  } else {
    deciding.accept(edit made, group, signature)
  }
}

table Disturbance | weight: Int {
  move            | 1
  depth           | 1
  zone_limits     | 1
  spacing         | 1
  remove          | 1
  patch           | 3
  put_back        | 2
}

const disturbances = Disturbance.all.flat_map(each_one => List.filled(each_one.weight, each_one))

// Changes the damage or the limits, or puts them back as they first were.
fn disturb(edit made: Chart, entry: Entry, first: Chart, edit rng: random.Rng) {
  (number, bounds) = (entry.number, entry.outline.bounds)
  depth = Depth.of(Hundredths.units(40 * rng.below(6)))
  match disturbances[rng.below(disturbances.size)] {
    :move => cases.move(edit made, number, 0, [1, -1, 150, -150][rng.below(4)])
    :depth => cases.change(edit made, number, it => it.depth = depth)
    :zone_limits => made.limits.for_zone(fuselage.Zone.all[rng.below(3)]) = some_limits(edit rng)
    :spacing => made.limits.spacing = 1 + rng.below(200)
    :remove => made.remove(number)
    :patch => {
      top = bounds.top + 1 - rng.below(4)
      _ = made.add(:repair, box(bounds.left, top, bounds.along, bounds.around + 2))
    }
    :put_back => {
      made.limits = first.limits
      for was in first.entries {
        now = made.find(was.number) else continue
        made.update(Entry { ..now, outline: was.outline, depth: was.depth })
      }
    }
  }
}

// Changes a dent to a repair or a repair to a dent, which the book's orders alone can stop.
fn change_kind(edit made: Chart, book: Book, entry: Entry) {
  wanted: Kind = if entry.kind == :dent { :repair } else { :dent }
  var expected = copy made
  if book.get(entry.number)?.is_order != true {
    shape: Shape = if wanted == :dent { :oval } else { :rectangle }
    outline = Outline { bounds: entry.outline.bounds, shape }
    expected.update(Entry { ..entry, kind: wanted, outline, depth: none })
  }

  made.change_kind(entry.number, wanted)
  expect made == expected

  // The slow register measures only rectangles.
  cases.change(edit made, entry.number, it => it.outline.shape = :rectangle)
}

// Returns the results and the lapses that it saw.
fn compare(seed: u64) -> Set<(Text, Bool)> {
  first = crowded_chart(seed)
  var rng = random.new(seed +% 1), made = copy first, book: Book = Map(), seen = Set<(Text, Bool)>()
  for step in 0..30 {
    if made.entries.is_empty() { break }
    entry = copy made.entries[rng.below(made.entries.size)]
    if entry.kind == :dent and rng.below(3) > 0 {
      decide(edit made, edit book, entry, step, actions[rng.below(actions.size)])
    } else {
      disturb(edit made, entry, first, edit rng)
    }

    if rng.below(5) == 0 and made.find(entry.number) is some(now) {
      change_kind(edit made, book, now)
    }

    open = without_repaired(made, book)
    for i, line in register.lines(made, assess(made)) {
      if made.entries[i].kind == :repair {
        expect (line.result(), line.decision, line.note) == ("Old repair", "", "")
        continue
      }

      (expected, own) = (result_of(made.entries[i], open, book), book.get(line.number))
      expect (line.result(), line.reason.contains("has lapsed")) == expected
      expect line.note == if own is some(given) { "{given.step}" } else { "" }
      expect line.patch == if expected.0 == "Repaired" { "R{own?.patch else 0}" } else { "" }
      _ = seen.add(expected)
    }
  }

  seen
}

test "decisions agree with a slow record of them, through any run of changes" (seed: u64) {
  set_time_limit(180s)
  _ = compare(seed)
}

test "those runs reach every result, and a lapse under each of the four that can have one" {
  set_time_limit(180s)
  var seen = Set<(Text, Bool)>()
  for seed in 0..200 {
    for found in compare(u64(seed)) { _ = seen.add(found) }
  }

  expect seen.size == 10
}
