// Applying independent matches together.

part of graph_rewrite

// Applies all of the matches, or none of them if one is unsafe or there's a conflict among them.
// The records are in the order of the matches.
pub fn apply_batch(edit graph: Graph, matches: [Match]) -> List<Record> fails RefusedAt | Conflict {
  claim if fails { identical(graph, old graph) } else { result.size == matches.size }
  claim if succeeds { changed_only_as_matches_say(graph, old graph, matches) }
  claim if succeeds {
    is_history(result, old graph, graph) and are_records_of(result, matches)
  }

  claim if succeeds { gained_only_what_is_added(graph, old graph, result) }
  claim if succeeds { leaves_the_rest_alone(result, old graph, graph) } by {
    history_leaves_the_rest_alone(result, old graph, graph)
  }

  require_each_safe(graph, matches)
  each_conflict(graph, matches, conflict => fail conflict)
  apply_independent(edit graph, matches)
}

// The matches have to be safe, and have no conflicts.
fn apply_independent(edit graph: Graph, matches: [Match]) -> List<Record> {
  proved require every found in matches { is_present(graph, found) }
  claim gained_only_what_is_added(graph, old graph, result)
  claim result.size == matches.size and changed_only_as_matches_say(graph, old graph, matches)
  claim is_history(result, old graph, graph) and are_records_of(result, matches)

  var records = List<Record>()
  for at, found in matches {
    invariant records.size == at and changed_only_as_matches_say(graph, old graph, matches[..at])

    // What's added next is fresh to the old graph too.
    invariant graph.counters.next_node >= (old graph).counters.next_node
    invariant graph.counters.next_edge >= (old graph).counters.next_edge

    // The records so far are those of the matches so far, and account for all that has happened.
    invariant is_history(records, old graph, graph) and are_records_of(records, matches[..at])

    // No match has deleted what an earlier one added.
    invariant gained_only_what_is_added(graph, old graph, records)

    record = apply(edit graph, found) catch refusal {
      panic("a match in a batch with no conflicts was refused: {refusal}")
    }

    proof history_grows(records, old graph, record)
    proof changes_add_up(matches[..at], old graph, record)
    proof additions_stay(records, old graph, record)
    records.push(record)
  }

  records
}

spec fn are_records_of(records: [Record], matches: [Match]) -> Bool {
  records.size == matches.size
    and every at, record in records { identical(record.found, matches[at]) }
}

// Each of the earlier graph's nodes and edges is gone if a match deletes it, has its new label if a
// match changes that, and is otherwise as it was. That doesn't depend on the order of the matches.
spec fn changed_only_as_matches_say(graph: Graph, earlier: Graph, matches: [Match]) -> Bool {
  (every id, label in earlier.catalog.nodes {
    if any found in matches { found.deleted_nodes().has(id) } {
      graph.label(id) is none
    } else if any found in matches { found.changes_label_of(id) } {
      every found in matches {
        every relabeling in found.relabelings {
          if relabeling.node == id and relabeling.is_change() {
            graph.label(id) == relabeling.new_label
          }
        }
      }
    } else {
      graph.label(id) == label
    }
  })
    and every id, edge in earlier.catalog.edges {
      graph.edge(id)
        == if any found in matches { found.deleted_edges().has(id) } { none } else { some(edge) }
    }
}

// A match that's still present can't relabel a node whose label an earlier one has changed.
proof fn changes_add_up(matches: [Match], earlier: Graph, next: Record) {
  require changed_only_as_matches_say(next.before, earlier, matches)
  require is_present(earlier, next.found), every found in matches { is_present(earlier, found) }
  require next.change.before.next_node >= earlier.counters.next_node
  require next.change.before.next_edge >= earlier.counters.next_edge
  claim changed_only_as_matches_say(next.after, earlier, matches + [next.found])

  prove every change in next.relabeled() {
    every found in matches { not found.changes_label_of(change.node) }
  }
}

// All that the records added is in the graph under fresh identifiers, and nothing else is new. What
// a record adds depends only on its match, apart from those identifiers, so neither does this
// depend on the order of the matches.
spec fn gained_only_what_is_added(graph: Graph, earlier: Graph, records: [Record]) -> Bool {
  (every record in records {
    graph.holds(record.added())
      and record.change.before.next_node >= earlier.counters.next_node
      and record.change.before.next_edge >= earlier.counters.next_edge
  })
    and (every id, _ in graph.catalog.nodes {
      earlier.catalog.nodes.has(id) or any record in records { record.added().nodes.has(id) }
    })
    and every id, _ in graph.catalog.edges {
      earlier.catalog.edges.has(id) or any record in records { record.added().edges.has(id) }
    }
}

// A match that was present before the batch can't delete anything that the batch has added.
proof fn additions_stay(records: [Record], earlier: Graph, next: Record) {
  require gained_only_what_is_added(next.before, earlier, records), is_present(earlier, next.found)
  require next.change.before.next_node >= earlier.counters.next_node
  require next.change.before.next_edge >= earlier.counters.next_edge
  claim gained_only_what_is_added(next.after, earlier, records + [next])

  prove every id, _ in next.deleted().nodes { id.number < earlier.counters.next_node }
  prove every id, _ in next.deleted().edges { id.number < earlier.counters.next_edge }
  prove every change in next.relabeled() { change.node.number < earlier.counters.next_node }
  prove every record in records { next.after.holds(record.added()) }
}
