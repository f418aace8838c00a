// Applying several independent matches together.

part of graph_rewrite

// Applies all of the matches, or none of them if one is unsafe or there's a conflict among them.
// The records are in the order of the matches.
pub fn apply_batch(edit graph: Graph, matches: [Match]) -> List<Record> fails RefusedAt | Conflict {
  claim if fails { identical(graph, old graph) } else { result.size == matches.size }
  claim if succeeds { lost_only_what_is_deleted(graph, old graph, matches) }

  require_each_safe(graph, matches)
  each_conflict(graph, matches, conflict => fail conflict)

  var records = List<Record>()
  for at, found in matches {
    invariant records.size == at and lost_only_what_is_deleted(graph, old graph, matches[..at])
    invariant graph.counters.next_node >= (old graph).counters.next_node
    invariant graph.counters.next_edge >= (old graph).counters.next_edge

    record = apply(edit graph, found) catch refusal {
      panic("a match in a batch with no conflicts was refused: {refusal}")
    }

    records.push(record)
  }

  records
}

// Each of the earlier graph's nodes and edges is gone if a match deletes it, and is otherwise as it
// was. That doesn't depend on the order of the matches.
spec fn lost_only_what_is_deleted(graph: Graph, earlier: Graph, matches: [Match]) -> Bool {
  (every id, label in earlier.catalog.nodes {
    graph.label(id)
      == if any found in matches { found.deleted_nodes().has(id) } { none } else { some(label) }
  })
    and every id, edge in earlier.catalog.edges {
      graph.edge(id)
        == if any found in matches { found.deleted_edges().has(id) } { none } else { some(edge) }
    }
}

// Reverses the records of a batch or a run, from last to first, or changes nothing if one of them
// is refused. To be able to do that, it works on a copy of the graph.
pub fn undo_all(edit graph: Graph, records: [Record]) fails RefusedAt {
  claim if fails { identical(graph, old graph) }

  var trial = copy graph
  for position, record in reverse records {
    undo(edit trial, record) catch refusal { fail RefusedAt { position, refusal } }
  }

  graph = trial
}
