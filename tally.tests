import random { Rng }

fn random_tally(edit rng: Rng, has_relabelers: Bool) -> Tally {
  match_count = 1 + rng.below(7)
  units = List.filled_by(1 + rng.below(12), _ => {
    edges = List.filled_by(1 + rng.below(2), _ => random_filler(edit rng, match_count))
    if has_relabelers { with_labels(edit rng, edges, match_count) } else { edges }
  })

  spare = rng.below(if has_relabelers { 9 } else { 5 })
  Tally { cap: max(2, units.size - spare), match_count, units }
}

// Pairs each edge with each of a few labels, except where one's match would spoil the other.
fn with_labels(edit rng: Rng, edges: [Filler], match_count: Int) -> List<Filler> {
  labels = List.filled_by(1 + rng.below(2), _ => random_filler(edit rng, match_count))
  edges
    .flat_map(edge => labels.map(label => Filler {
      adder: edge.adder,
      relabeler: label.adder,
      spoilers: edge.spoilers + label.spoilers,
    }))
    .filter(filler => filler.spoilers.all(at => at != filler.adder and at != filler.relabeler))
}

fn random_filler(edit rng: Rng, match_count: Int) -> Filler {
  adder: Size? = if rng.below(2) == 0 { rng.below(match_count) } else { none }
  count = if adder is none { 1 + rng.below(4) / 3 } else { rng.below(8) / 7 }
  spoilers: List<Size> = List.filled_by(count, _ => rng.below(match_count))
  Filler { adder, spoilers: spoilers.filter(at => at != adder) }
}

// Tries every way to take at most one filler from each unit, noting how many and from which adders.
fn fills_with_all_of(tally: Tally, chosen: [Size]) -> Bool {
  all = chosen.sum(at => 1 << at)
  var ways = Set<(Int, Int)>()
  ways.add((0, 0))
  for unit in tally.units {
    for (count, adders) in ways.keys() {
      for filler in unit {
        if filler.spoilers.any(at => chosen.has(at)) { continue }
        var needed = adders
        if filler.adder is some(at) { needed |= 1 << at }
        if filler.relabeler is some(at) { needed |= 1 << at }
        if (needed | all) == all { ways.add((count + 1, needed)) }
      }
    }
  }

  ways.has((tally.cap, all))
}

test "a tally lists just the sets that trying every one would, in order" {
  has_relabelers = each(false, true)
  var fillable = 0, crowded = 0
  for seed in 0..3000 {
    var rng = random.new(u64(seed))
    tally = random_tally(edit rng, has_relabelers)
    all: List<Size> = List.filled_by(tally.match_count, at => at)
    expected = List
      .filled_by(1 << all.size, bits => all.filter(at => (bits & (1 << at)) != 0))
      .filter(chosen => not chosen.is_empty() and fills_with_all_of(tally, chosen))
    var last = List<Size>()
    for chosen in expected.sorted() {
      expect tally.next_set(last) == chosen
      last = copy chosen
    }

    expect tally.next_set(last) is none
    if not expected.is_empty() { fillable += 1 }
    if expected.any(chosen => chosen.size > tally.cap) { crowded += 1 }
  }

  expect 500 < fillable < 2700
  if has_relabelers { expect crowded > 200 }
}
