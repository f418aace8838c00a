// Looking for what a rule forbids in two ways at once. Working out from a match at a hub reads all
// of the hub's edges, and working in from a rarer label reads all that has it. The sizes of the
// shelves don't tell which will end sooner, so the two take turns until one does.

part of search

internal type Race {
  // The search whose turn it is. After `next`, it's at the place that was found.
  internal readonly leader: Search,
  rival: Search? = none,
  tries_per_turn: Size = first_turn,
  internal readonly tries_in_past_turns: Size = 0,
}

// Most searches end within this many tries, and so never get a rival.
const first_turn = 8

// The search mustn't have started.
internal fn Race.new(take search: Search) -> Race {
  search.give_up_after(first_turn)
  Race { leader: search }
}

// Like `Search.next`, but each of the two may find the same place.
internal fn Race.next(edit self, view: View, pattern: Pattern, allows: fn(Pick) -> Bool) -> Bool {
  while not @leader.next(view, pattern, allows) {
    if @leader.choices.is_empty() { return false }
    @tries_in_past_turns += @tries_per_turn
    if @rival is none and @leader.choices.any(choice => choice.passes_over_rarer) {
      @rival = @leader.restarted(:rarest_first)
    }

    if edit @rival is some(rival) { swap(edit @leader, edit rival) }
    if @leader.strategy == :stay_near { @tries_per_turn *= 2 }
    @leader.give_up_after(@tries_per_turn)
  }

  true
}

fn Search.restarted(take self, strategy: Strategy) -> Search {
  while not @choices.is_empty() { @drop_choice() }
  Search { ..self, has_started: false, strategy }
}
