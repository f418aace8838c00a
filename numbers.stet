// An ordered set of numbers. It's here because the library's SortedSet has no claims to build on.

import sorted { SortedMap }

internal type Numbers { keys: SortedMap<Int, ()> }
  claim @keys.is_valid()

internal spec fn Numbers.has(self, number: Int) -> Bool {
  any entry in @keys.entries() { entry.key == number }
}

// Every number follows none.
internal spec fn follows(number: Int, last: Int?) -> Bool {
  if last is some(previous) { number > previous } else { true }
}

internal fn Numbers.new() -> Numbers {
  claim every number: Int { not result.has(number) }

  Numbers { keys: SortedMap.new() }
}

internal fn Numbers.size(self) -> Size { @keys.size }

internal fn Numbers.is_empty(self) -> Bool {
  claim if result {
    every number: Int { not @has(number) }
  }

  @keys.is_empty()
}

internal fn Numbers.add(edit self, number: Int) {
  claim every other: Int { @has(other) == (other == number or (old self).has(other)) }

  _ = @keys.put(number, ())
}

internal fn Numbers.remove(edit self, number: Int) {
  claim every other: Int { @has(other) == (other != number and (old self).has(other)) }

  _ = @keys.remove(number)
}

// Returns the least number that's greater than `last`.
internal fn Numbers.next(self, last: Int?) -> Int? {
  claim if result is some(next) { @has(next) and follows(next, last) }
  claim every number: Int {
    if @has(number) and follows(number, last) { result is some(next) and next <= number }
  }

  previous = last else return @keys.first()?.key
  @keys.iter().greater_than(previous).first()?.key
}
