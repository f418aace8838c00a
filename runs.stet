// Applying rules until none applies, under a limit on the steps. A step is one application.

part of graph_rewrite

// A run's applications, in order, which `undo_all` can reverse.
pub data Run { records: List<Record>, ending: Ending }

pub type Ending =
  | finished    // No rule has a safe match, within the run's selection if it has one.
  | step_limit  // Some rule has one, but the steps have run out.

// Applies one match at a time. Each rule in turn is applied until it has no safe match, and after
// the last rule comes the first again. If there's a list `within`, it only applies matches whose
// nodes are all on that list or were added by this run.
pub fn run(edit graph: Graph, rules: [Rule], max_steps: Size, within: [NodeId]? = none) -> Run {
  claim result.records.size <= max_steps
  claim if result.ending == :step_limit { result.records.size == max_steps }
  claim is_history(result.records, old graph, graph)
  claim every record in result.records { record.found.is_of_one_of(rules) }
  claim leaves_the_rest_alone(result.records, old graph, graph) by {
    history_leaves_the_rest_alone(result.records, old graph, graph)
  }

  claim stays_within(result.records, old graph, within)
  claim leaves_unselected_alone(within, old graph, graph)

  var scope = Scope.new(graph, within)

  // `exhausted` counts the rules that have been found to have no match since the last step.
  var records = List<Record>(), turn = 0, passes: Size = 0, exhausted = 0
  while exhausted < rules.size {
    // After a step the search carries on, as starting again would pass over the same places each
    // time. It may then miss a new match, so a rule's turn only ends with a pass that finds none.
    var finder = Finder.new(Frozen.of(rules[turn])), trail = Trail.new(graph, passes)
    steps_before = records.size
    while finder.next_or_near(graph, scope, edit trail) is some(found) {
      // The records so far account for all that has happened to the graph.
      invariant is_history(records, old graph, graph)

      // Each is of a rule that was given, and within the selection.
      invariant every record in records { record.found.is_of_one_of(rules) }
      invariant stays_within(records, old graph, within)
      invariant graph.counters.next_node >= (old graph).counters.next_node

      // The search may still hold a node that a step has deleted from the scope.
      invariant every id: NodeId {
        if scope.has(id) or finder.search.has_node(id) { is_selected_or_new(id, within, old graph) }
      }

      if records.size == max_steps { return Run { records, ending: :step_limit } }
      record = apply(edit graph, found) catch e { panic("a safe match was refused: {e}") }
      scope.follow(record.change)
      trail.follow(record)
      proof history_grows(records, old graph, record)
      records.push(record)
    }

    if records.size > steps_before {
      exhausted = 0
      passes += 1
    } else {
      exhausted += 1
      passes = 0
      turn = (turn + 1) % rules.size
    }
  }

  Run { records, ending: :finished }
}

// Where the steps of one pass may have made new matches. It only decides how soon a match is found,
// since the next pass finds any that it misses.
type Trail {
  // How many passes the rule has already had in this turn.
  earlier_passes: Size,
  // The nodes that the steps have kept or added.
  leads: List<NodeId> = [],
  waitlist: Waitlist,
}

// A look around one node stops after this many tries, so that one at a hub costs little. Each pass
// allows one more, in case a cascade keeps being lost at busy nodes.
const tries_near_a_lead = 32

// A rule may be forbidden in far more places than the graph has nodes and edges. Noting this many
// for each of those keeps a waitlist's memory in step with the graph's.
const waitlist_room_per_element = 4

// Most turns end with a second pass that finds nothing, so only later ones pay for a waitlist.
fn Trail.new(graph: Graph, earlier_passes: Size) -> Trail {
  room = waitlist_room_per_element * (graph.node_count() + graph.edge_count())
  Trail { earlier_passes, waitlist: Waitlist.new(if earlier_passes < 2 { 0 } else { room }) }
}

// What a repeated pass finds was made by earlier steps, and may be the start of a cascade.
// Following that from here saves a whole pass for each of its steps.
fn Trail.follow(edit self, record: Record) {
  if @earlier_passes == 0 { return }
  @leads.extend(record.found.nodes[..record.found.rule.kept_node_count])
  @leads.append(record.added().nodes.keys())
  @waitlist.follow(record.change)
}

// Returns the pass's next safe match. When it has no more, looks for one along the trail, and drops
// whatever comes to nothing there.
fn Finder.next_or_near(edit self, graph: Graph, scope: Scope, edit trail: Trail) -> Match? {
  claim identical(@rule, old @rule)
  claim if result is some(found) { identical(found.rule, @rule) }
  claim every id: NodeId {
    if @search.has_node(id) { (old @search).has_node(id) or scope.has(id) }
  }

  claim if result is some(found) {
    every id in found.nodes { @search.has_node(id) or scope.has(id) }
  }

  if @next_in_run(graph, scope, edit trail.waitlist) is some(found) { return found }
  loop {
    while trail.waitlist.next(is_last_resort: trail.leads.is_empty()) is some(nodes) {
      if trail.match_at(graph, scope, @rule, 0, nodes) is some(found) { return found }
    }

    lead = try trail.leads.last()
    for at in 0..@rule.present.nodes.size {
      if trail.match_at(graph, scope, @rule, at, [lead]) is some(found) { return found }
    }

    _ = trail.leads.pop()
  }
}

// Looks briefly for a safe match that has these nodes, from the position `first` on.
fn Trail.match_at(
  edit self,
  graph: Graph,
  scope: Scope,
  rule: Frozen<Rule>,
  first: Size,
  nodes: [NodeId],
) -> Match? {
  claim if result is some(found) { identical(found.rule, rule) and found.is_in(scope) }

  var near = Finder.new(copy rule)
  near.search.give_up_after(tries_near_a_lead + @earlier_passes)
  for at, id in nodes {
    invariant every other: NodeId {
      if near.search.has_node(other) { scope.has(other) }
    }

    if not near.search.pin(scope.catalog(graph), rule.present, first + at, id) { return none }
  }

  near.next_in_run(graph, scope, edit @waitlist)
}

// Returns the next safe match, and puts the forbidden ones before it on the waitlist.
fn Finder.next_in_run(edit self, graph: Graph, scope: Scope, edit waitlist: Waitlist) -> Match? {
  claim identical(@rule, old @rule)
  claim if result is some(found) { identical(found.rule, @rule) }
  claim @search.only_took_from(scope.catalog(graph), old @search)
  claim if result is some(found) {
    every id in found.nodes { @search.has_node(id) }
  }

  loop {
    found = try @next_to_check(graph, scope, any_pick)
    refusal = check(graph, found) else return found
    if refusal is :forbidden(seen) { waitlist.add(found.nodes, seen) }
  }
}

// Finds a batch of independent matches of all the rules and applies it, again and again. It
// takes `within` as `run` does.
pub fn run_in_batches(
  edit graph: Graph,
  rules: [Rule],
  max_steps: Size,
  within: [NodeId]? = none,
) -> Run {
  claim result.records.size <= max_steps
  claim if result.ending == :step_limit { result.records.size == max_steps }
  claim is_history(result.records, old graph, graph)
  claim every record in result.records { record.found.is_of_one_of(rules) }
  claim leaves_the_rest_alone(result.records, old graph, graph) by {
    history_leaves_the_rest_alone(result.records, old graph, graph)
  }

  claim stays_within(result.records, old graph, within)
  claim leaves_unselected_alone(within, old graph, graph)

  var records = List<Record>(), scope = Scope.new(graph, within)
  while records.size < max_steps {
    invariant every record in records { record.found.is_of_one_of(rules) }
    invariant stays_within(records, old graph, within)
    invariant graph.counters.next_node >= (old graph).counters.next_node
    invariant every id: NodeId {
      if scope.has(id) { is_selected_or_new(id, within, old graph) }
    }

    batch = batch_in(graph, scope, rules, limit: max_steps - records.size)
    if batch.is_empty() { return Run { records, ending: :finished } }
    spec middle = graph
    more = apply_independent(edit graph, batch)
    for record in more { scope.follow(record.change) }
    proof histories_join(records, more, old graph, middle, graph)
    records.append(more)
  }

  is_finished = batch_in(graph, scope, rules, limit: 1).is_empty()
  Run { records, ending: if is_finished { :finished } else { :step_limit } }
}
