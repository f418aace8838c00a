// Reversing applications.

part of graph_rewrite

// Reverses an application. Later changes may stay, as long as they aren't in the way: what it added
// has to be there with no other edges attached, and so do the ends of the edges that it deleted.
// What it relabeled has to have the new label, but may have any edges.
// A graph only accepts the records of its own history, and undoes each application once.
pub fn undo(edit graph: Graph, record: Record) fails Refusal {
  claim succeeds
    == ((old graph).has_made(record.change)
      and (old graph).has_labels(:after, record.relabeled())
      and (old graph).can_exchange(record.added(), record.deleted())
      and not (old graph).has_undone(record.change.number))
  claim (fails :foreign_record) == not (old graph).has_made(record.change)
  claim if fails :already_undone { (old graph).has_undone(record.change.number) }
  claim if fails { identical(graph, old graph) }
  claim if succeeds {
    graph.is_exchange_of(old graph, record.added(), record.deleted(), record.relabeled())
      and graph.went_to(:before, record.relabeled(), old graph)
  }

  claim if succeeds
      and is_in_force(record, old graph)
      and (old graph).counters == record.change.after
      and not graph.has_relabeled_any_of(record.added()) {
    graph.counters == record.change.before
  }

  // The latest application is never refused, and even its identifiers are given back.
  claim if is_in_force(record, old graph) and is_just_like(old graph, record.after) {
    succeeds and is_just_like(graph, record.before)
  }

  // It frees no identifier that another record could still relabel.
  claim every id: NodeId {
    graph.times_relabeled(id) == 0 or id.number < graph.counters.next_node
  }

  // It frees no identifier but those that the record added.
  claim every id: NodeId {
    if graph.counters.next_node <= id.number < (old graph).counters.next_node {
      record.added().nodes.has(id)
    }
  }

  claim every id: EdgeId {
    if graph.counters.next_edge <= id.number < (old graph).counters.next_edge {
      record.added().edges.has(id)
    }
  }

  claim if succeeds {
    every number: Size {
      graph.has_undone(number) == (number == record.change.number or (old graph).has_undone(number))
    }
  }

  graph.reverse(record.change)
}

// Reverses the records of a batch or a run, from last to first, or changes nothing if one of them
// is refused. To be able to do that, it works on a copy of the graph.
pub fn undo_all(edit graph: Graph, records: [Record]) fails RefusedAt {
  claim if fails { identical(graph, old graph) }

  // What the records changed is as it was before them, and any other change stays.
  claim if succeeds {
    every id: NodeId { graph.label(id) == label_before(records, old graph, id) }
  }

  claim if succeeds {
    every id: EdgeId { graph.edge(id) == edge_before(records, old graph, id) }
  }

  // The latest applications are never refused, and even their identifiers are given back.
  claim if are_latest(records, old graph) { succeeds and is_just_like(graph, records[0].before) }
  claim if records.is_empty() { succeeds and identical(graph, old graph) }

  // No record is foreign, and none is undone twice.
  claim if succeeds {
    every record in records { (old graph).has_made(record.change) }
  }

  claim graph.remembers_history_of(old graph)
  claim if succeeds {
    every record in records {
      graph.has_undone(record.change.number) and not (old graph).has_undone(record.change.number)
    }
  }

  // Nothing else comes to count as undone.
  claim every number: Size {
    if graph.has_undone(number) and not (old graph).has_undone(number) {
      any record in records { record.change.number == number }
    }
  }

  var trial = copy graph
  for position, record in reverse records {
    invariant every id: NodeId {
      trial.label(id) == label_before(records[position..], graph, id)
    }

    // The same goes for the edges.
    invariant every id: EdgeId {
      trial.edge(id) == edge_before(records[position..], graph, id)
    }

    invariant if position == records.size { identical(trial, graph) }
    invariant if are_latest(records, graph) and position < records.size {
      is_just_like(trial, records[position].before)
    }

    invariant if are_latest(records, graph) {
      every at in 0..position { is_in_force(records[at], trial) }
    }

    invariant trial.remembers_history_of(graph) and trial.history.size == graph.history.size
    invariant every done in records[position..] { graph.has_made(done.change) }
    invariant every done in records[position..] {
      trial.has_undone(done.change.number) and not graph.has_undone(done.change.number)
    }

    prove if are_latest(records, graph) {
      is_in_force(record, trial) and is_just_like(trial, record.after)
    }

    undo(edit trial, record) catch refusal { fail RefusedAt { position, refusal } }
  }

  graph = trial
}
