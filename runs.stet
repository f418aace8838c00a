// Applying rules until none applies, under a limit on the steps. A step is one application.

part of graph_rewrite

// A run's applications, in order, which `undo_all` can reverse.
pub data Run { records: List<Record>, ending: Ending }

pub type Ending =
  | finished    // No rule has a safe match.
  | step_limit  // Some rule has one, but the steps have run out.

// Applies one match at a time. Each rule in turn is applied until it has no safe match, and after
// the last rule comes the first again.
pub fn run(edit graph: Graph, rules: [Rule], max_steps: Size) -> Run {
  claim result.records.size <= max_steps
  claim if result.ending == :step_limit { result.records.size == max_steps }
  claim is_history(result.records, old graph, graph)
  claim every record in result.records { record.found.is_of_one_of(rules) }
  claim leaves_the_rest_alone(result.records, old graph, graph) by {
    history_leaves_the_rest_alone(result.records, old graph, graph)
  }

  // `exhausted` counts the rules that have been found to have no match since the last step.
  var records = List<Record>(), turn = 0, exhausted = 0
  while exhausted < rules.size {
    // After a step the search carries on, as starting again would pass over the same places each
    // time. It may then miss a new match, so a rule's turn only ends with a pass that finds none.
    var finder = Finder.new(Frozen.of(rules[turn]))
    steps_before = records.size
    while finder.next_safe(graph, (_, _) => true, (_, _) => true) is some(found) {
      // The records so far account for all that has happened to the graph.
      invariant is_history(records, old graph, graph)
      invariant every record in records { record.found.is_of_one_of(rules) }

      if records.size == max_steps { return Run { records, ending: :step_limit } }
      record = apply(edit graph, found) catch e { panic("a safe match was refused: {e}") }
      proof history_grows(records, old graph, record)
      records.push(record)
    }

    if records.size > steps_before {
      exhausted = 0
    } else {
      exhausted += 1
      turn = (turn + 1) % rules.size
    }
  }

  Run { records, ending: :finished }
}

// Finds a batch of independent matches of all the rules and applies it, again and again.
pub fn run_in_batches(edit graph: Graph, rules: [Rule], max_steps: Size) -> Run {
  claim result.records.size <= max_steps
  claim if result.ending == :step_limit { result.records.size == max_steps }
  claim is_history(result.records, old graph, graph)
  claim every record in result.records { record.found.is_of_one_of(rules) }
  claim leaves_the_rest_alone(result.records, old graph, graph) by {
    history_leaves_the_rest_alone(result.records, old graph, graph)
  }

  var records = List<Record>()
  while records.size < max_steps {
    invariant every record in records { record.found.is_of_one_of(rules) }

    batch = find_batch(graph, rules, limit: max_steps - records.size)
    if batch.is_empty() { return Run { records, ending: :finished } }
    spec middle = graph
    more = apply_independent(edit graph, batch)
    proof histories_join(records, more, old graph, middle, graph)
    records.append(more)
  }

  is_finished = find_batch(graph, rules, limit: 1).is_empty()
  Run { records, ending: if is_finished { :finished } else { :step_limit } }
}
