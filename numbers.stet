// An ordered set of numbers. It's here because the library's SortedSet has no claims to build on.

import sorted { SortedMap }

// Most shelves only ever hold one number, and a map for each of those would double a graph's size.
type Contents = empty | one(Int) | many(Box<SortedMap<Int, ()>>)

internal type Numbers { contents: Contents }
  claim if @contents is :many(keys) { keys.value.is_valid() }

internal spec fn Numbers.has(self, number: Int) -> Bool {
  match @contents {
    :empty => false
    :one(only) => only == number
    :many(keys) => any entry in keys.value.entries() { entry.key == number }
  }
}

// Every number follows none.
internal spec fn follows(number: Int, last: Int?) -> Bool {
  if last is some(previous) { number > previous } else { true }
}

internal fn Numbers.new() -> Numbers {
  claim every number: Int { not result.has(number) }

  Numbers { contents: :empty }
}

internal fn Numbers.size(self) -> Size {
  match @contents {
    :empty => 0
    :one(_) => 1
    :many(keys) => keys.value.size
  }
}

internal fn Numbers.is_empty(self) -> Bool {
  claim if result {
    every number: Int { not @has(number) }
  }

  match @contents {
    :empty => true
    :one(_) => false
    :many(keys) => keys.value.is_empty()
  }
}

internal fn Numbers.add(edit self, number: Int) {
  claim every other: Int { @has(other) == (other == number or (old self).has(other)) }

  match edit @contents {
    :empty => @contents = :one(number)
    :one(only) => {
      var keys = SortedMap<Int, ()>.new()
      _ = keys.put(only, ())
      _ = keys.put(number, ())
      @contents = :many(Box.of(keys))
    }
    :many(keys) => _ = keys.value.put(number, ())
  }
}

internal fn Numbers.remove(edit self, number: Int) {
  claim every other: Int { @has(other) == (other != number and (old self).has(other)) }

  match edit @contents {
    :empty => {}
    :one(only) => if only == number { @contents = :empty }
    :many(keys) => _ = keys.value.remove(number)
  }
}

// Returns the least number that's greater than `last`.
internal fn Numbers.next(self, last: Int?) -> Int? {
  claim if result is some(next) { @has(next) and follows(next, last) }
  claim every number: Int {
    if @has(number) and follows(number, last) { result is some(next) and next <= number }
  }

  match @contents {
    :empty => none
    :one(only) => if last is some(previous) and only <= previous { none } else { only }
    :many(keys) => {
      previous = last else return keys.value.first()?.key
      keys.value.iter().greater_than(previous).first()?.key
    }
  }
}
