// Looking for what a rule forbids in two ways at once. Working out from a match at a hub reads all
// of the hub's edges, and working in from a rarer label reads all that has it. The sizes of the
// shelves don't tell which will end sooner, so the two take turns until one does.

part of search

internal type Race {
  // The search whose turn it is. After `next`, it's at the place that was found.
  internal readonly leader: Search,
  rival: Search? = none,
  guide: Guide = Guide {},
  tries_per_turn: Size = first_turn,
  tries_in_past_turns: Size = 0,
}

// Most searches end within this many tries, and so never get a rival.
const first_turn = 8

// The search mustn't have started.
internal fn Race.new(take search: Search) -> Race {
  search.give_up_after(first_turn)
  Race { leader: search }
}

// Says how many nodes and edges the two have tried, not counting the turn that's under way.
internal fn Race.effort(self) -> Size { @tries_in_past_turns }

// Like `Search.next`, but each of the two may find the same place.
internal fn Race.next(
  edit self,
  view: any View,
  pattern: Pattern,
  allows: fn(Pick) -> Bool,
) -> Bool {
  while not @leader.next_by(view, pattern, allows, search => @guide.choose(search, view, pattern)) {
    if @leader.choices.is_empty() { return false }
    @start_next_turn()
  }

  true
}

// There's no use in a rival until the leader has made a choice that the rival wouldn't.
fn Race.start_next_turn(edit self) {
  @tries_in_past_turns += @tries_per_turn
  if @rival is none and @guide.has_passed_over_rarer(@leader) { @rival = @leader.restarted() }
  if edit @rival is some(rival) {
    swap(edit @leader, edit rival)
    @guide.strategy = @guide.strategy.other()
  }

  if @guide.strategy == :stay_near { @tries_per_turn *= 2 }
  @leader.give_up_after(@tries_per_turn)
}

fn Search.restarted(take self) -> Search {
  while not @choices.is_empty() { @drop_choice() }
  Search { ..self, has_started: false }
}

// The first of the two searches stays near to what it has filled, as a plain one does.
type Strategy = stay_near | rarest_first

fn Strategy.other(self) -> Strategy {
  match self {
    :stay_near => :rarest_first
    :rarest_first => :stay_near
  }
}

// Makes the leader's choices.
type Guide {
  strategy: Strategy = :stay_near,
  // The level of the earliest choice that passed over a shorter shelf. The leader may have dropped
  // that choice since.
  passed_over_at: Size? = none,
}

fn Guide.has_passed_over_rarer(self, search: Search) -> Bool {
  @passed_over_at is some(level) and level < search.choices.size
}

// Like `Search.best_choice`, but follows the strategy.
fn Guide.choose(edit self, search: Search, view: any View, pattern: Pattern) -> Choice? {
  claim if result is some(choice) { search.is_shelf_for(pattern, choice.slot, choice.shelf) }

  if not @has_passed_over_rarer(search) { @passed_over_at = none }
  if view.forced_choice(search, pattern) is some(choice) { return choice }

  options = search.options(view, pattern)
  best = try match @strategy {
    :stay_near => search.find_best(pattern, options)
    :rarest_first => options.find_min_by(option => (option.size, Int(option.tie)))
  }

  if @passed_over_at is none and options.any(option => option.size < options[best].size) {
    @passed_over_at = search.choices.size
  }

  search.choice_for(pattern, options[best])
}
