import random { Rng }

fn random_tally(edit rng: Rng) -> Tally {
  match_count = 1 + rng.below(7)
  slots = List.filled_by(1 + rng.below(12), _ => {
    List.filled_by(1 + rng.below(2), _ => random_filler(edit rng, match_count))
  })

  Tally { cap: max(2, slots.size - rng.below(5)), match_count, slots }
}

fn random_filler(edit rng: Rng, match_count: Int) -> Filler {
  adder: Size? = if rng.below(2) == 0 { rng.below(match_count) } else { none }
  count = if adder is none { 1 + rng.below(4) / 3 } else { rng.below(8) / 7 }
  deleters: List<Size> = List.filled_by(count, _ => rng.below(match_count))
  Filler { adder, deleters: deleters.filter(at => at != adder) }
}

// Tries every way to take at most one filler from each slot, noting how many and from which adders.
fn fills_with_all_of(tally: Tally, chosen: [Size]) -> Bool {
  var ways = Set<(Int, Int)>()
  ways.add((0, 0))
  for slot in tally.slots {
    for (count, adders) in ways.keys() {
      for filler in slot {
        if filler.deleters.any(at => chosen.has(at)) { continue }
        match filler.adder {
          some(at) => if chosen.has(at) { ways.add((count + 1, adders | (1 << at))) }
          none => ways.add((count + 1, adders))
        }
      }
    }
  }

  ways.has((tally.cap, chosen.sum(at => 1 << at)))
}

test "a tally lists just the sets that trying every one would, in order" {
  var fillable = 0
  for seed in 0..3000 {
    var rng = random.new(u64(seed))
    tally = random_tally(edit rng)
    all: List<Size> = List.filled_by(tally.match_count, at => at)
    expected = List
      .filled_by(1 << all.size, bits => all.filter(at => (bits & (1 << at)) != 0))
      .filter(chosen => not chosen.is_empty() and fills_with_all_of(tally, chosen))
    var last = List<Size>()
    for chosen in expected.sorted() {
      expect tally.next_set(last) == chosen
      last = copy chosen
    }

    expect tally.next_set(last) is none
    if not expected.is_empty() { fillable += 1 }
  }

  expect 500 < fillable < 2700
}
