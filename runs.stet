// Applying rules until none applies, under a limit on the steps. A step is one application.

part of graph_rewrite

// A run's applications, in order, which `undo_all` can reverse.
pub data Run { records: List<Record>, ending: Ending }

pub type Ending =
  | finished    // No rule has a safe match, within the run's selection if it has one.
  | step_limit  // Some rule has one, but the steps have run out.

// Applies one match at a time. Each rule in turn is applied until it has no safe match, and after
// the last rule comes the first again. If there's a list `within`, it only applies matches whose
// nodes are all on that list or were added by this run.
pub fn run(edit graph: Graph, rules: [Rule], max_steps: Size, within: [NodeId]? = none) -> Run {
  claim result.records.size <= max_steps
  claim if result.ending == :step_limit { result.records.size == max_steps }
  claim is_history(result.records, old graph, graph)
  claim every record in result.records { record.found.is_of_one_of(rules) }
  claim leaves_the_rest_alone(result.records, old graph, graph) by {
    history_leaves_the_rest_alone(result.records, old graph, graph)
  }

  claim stays_within(result.records, old graph, within)
  claim leaves_unselected_alone(within, old graph, graph)

  var scope = Scope.new(graph, within)

  // `exhausted` counts the rules that have been found to have no match since the last step.
  var records = List<Record>(), turn = 0, exhausted = 0
  while exhausted < rules.size {
    // After a step the search carries on, as starting again would pass over the same places each
    // time. It may then miss a new match, so a rule's turn only ends with a pass that finds none.
    var finder = Finder.new(Frozen.of(rules[turn])), leads = List<NodeId>()
    steps_before = records.size
    is_repeat = exhausted == 0 and steps_before > 0
    while finder.next_or_near(graph, scope, edit leads) is some(found) {
      // The records so far account for all that has happened to the graph.
      invariant is_history(records, old graph, graph)
      invariant every record in records { record.found.is_of_one_of(rules) }
      invariant stays_within(records, old graph, within)
      invariant graph.counters.next_node >= (old graph).counters.next_node

      // The search may still hold a node that a step has deleted from the scope.
      invariant every id: NodeId {
        if scope.has(id) or finder.search.has_node(id) { is_selected_or_new(id, within, old graph) }
      }

      if records.size == max_steps { return Run { records, ending: :step_limit } }
      record = apply(edit graph, found) catch e { panic("a safe match was refused: {e}") }
      scope.follow(record.change)

      // What a repeated pass finds was made by earlier steps, and may be the start of a cascade.
      // Following that from here saves a whole pass for each of its steps.
      if is_repeat {
        leads.extend(found.nodes[..found.rule.kept_node_count])
        leads.append(record.added().nodes.keys())
      }

      proof history_grows(records, old graph, record)
      records.push(record)
    }

    if records.size > steps_before {
      exhausted = 0
    } else {
      exhausted += 1
      turn = (turn + 1) % rules.size
    }
  }

  Run { records, ending: :finished }
}

// A look around one node stops after this many tries, so that one at a hub costs little. It only
// decides how soon a match is found, since the next pass finds any that it misses.
const tries_near_a_lead = 32

// Returns the pass's next safe match. When it has no more, looks for one at each of the leads, and
// drops those that come to nothing.
fn Finder.next_or_near(edit self, graph: Graph, scope: Scope, edit leads: List<NodeId>) -> Match? {
  claim identical(@rule, old @rule)
  claim if result is some(found) { identical(found.rule, @rule) }
  claim every id: NodeId {
    if @search.has_node(id) { (old @search).has_node(id) or scope.has(id) }
  }

  claim if result is some(found) {
    every id in found.nodes { @search.has_node(id) or scope.has(id) }
  }

  if @next_safe(graph, scope, (_, _) => true, (_, _) => true) is some(found) { return found }
  while leads.last() is some(lead) {
    for at in 0..@rule.present.nodes.size {
      var near = Finder.new(copy @rule)
      near.search.give_up_after(tries_near_a_lead)
      if not near.search.pin(scope.view(graph), @rule.present, at, lead) { continue }
      if near.next_safe(graph, scope, (_, _) => true, (_, _) => true) is some(found) {
        return found
      }
    }

    _ = leads.pop()
  }

  none
}

// Finds a batch of independent matches of all the rules and applies it, again and again. It
// takes `within` as `run` does.
pub fn run_in_batches(
  edit graph: Graph,
  rules: [Rule],
  max_steps: Size,
  within: [NodeId]? = none,
) -> Run {
  claim result.records.size <= max_steps
  claim if result.ending == :step_limit { result.records.size == max_steps }
  claim is_history(result.records, old graph, graph)
  claim every record in result.records { record.found.is_of_one_of(rules) }
  claim leaves_the_rest_alone(result.records, old graph, graph) by {
    history_leaves_the_rest_alone(result.records, old graph, graph)
  }

  claim stays_within(result.records, old graph, within)
  claim leaves_unselected_alone(within, old graph, graph)

  var records = List<Record>(), scope = Scope.new(graph, within)
  while records.size < max_steps {
    invariant every record in records { record.found.is_of_one_of(rules) }
    invariant stays_within(records, old graph, within)
    invariant graph.counters.next_node >= (old graph).counters.next_node
    invariant every id: NodeId {
      if scope.has(id) { is_selected_or_new(id, within, old graph) }
    }

    batch = batch_in(graph, scope, rules, limit: max_steps - records.size)
    if batch.is_empty() { return Run { records, ending: :finished } }
    spec middle = graph
    more = apply_independent(edit graph, batch)
    for record in more { scope.follow(record.change) }
    proof histories_join(records, more, old graph, middle, graph)
    records.append(more)
  }

  is_finished = batch_in(graph, scope, rules, limit: 1).is_empty()
  Run { records, ending: if is_finished { :finished } else { :step_limit } }
}
