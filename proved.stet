// Laws about several calls. This file is only here for its proofs, and users can't import it.

import ./graph_rewrite { EdgeId, Graph, Match, NodeId, Record, Refusal, Rule }
import ./graph_rewrite { apply, apply_batch, run, run_in_batches, undo, undo_all }

// However many matches are applied, undoing them from last to first is never refused. It gives back
// the same nodes and edges, and the same identifiers to come.
pub fn apply_then_undo(edit graph: Graph, matches: [Match]) {
  claim succeeds
  claim every id: NodeId { graph.label(id) == (old graph).label(id) }
  claim every id: EdgeId { graph.edge(id) == (old graph).edge(id) }
  claim graph == old graph
  claim graph.counters == (old graph).counters
  claim every id: NodeId { graph.times_relabeled(id) == (old graph).times_relabeled(id) }
  claim (old graph).history.is_prefix_of(graph.history)

  first = matches.first() else return
  record = apply(edit graph, first) catch _ { return }

  // allow(may-not-terminate): each call has one match fewer.
  apply_then_undo(edit graph, matches[1..])
  undo(edit graph, record)
}

// Undoing a batch straight away is never refused, and gives back the same graph.
pub fn batch_then_undo_all(edit graph: Graph, matches: [Match]) {
  claim succeeds and graph == old graph and graph.counters == (old graph).counters

  records = apply_batch(edit graph, matches) catch _ { return }
  undo_all(edit graph, records)
}

// The same goes for either kind of run.
pub fn run_then_undo_all(
  edit graph: Graph,
  rules: [Rule],
  max_steps: Size,
  within: [NodeId]?,
  in_batches: Bool,
) {
  claim succeeds and graph == old graph and graph.counters == (old graph).counters

  done = if in_batches {
    run_in_batches(edit graph, rules, max_steps, within)
  } else {
    run(edit graph, rules, max_steps, within)
  }

  undo_all(edit graph, done.records)
}

// Each way that a user can change a graph.
pub type Call =
  | add_node(Text)
  | add_edge(NodeId, Text, NodeId)
  | remove_node(NodeId)
  | remove_edge(EdgeId)
  | apply(Match)
  | apply_batch(List<Match>)
  | run(List<Rule>, Size, List<NodeId>?)
  | run_in_batches(List<Rule>, Size, List<NodeId>?)
  | undo(Record)
  | undo_all(List<Record>)

// Once a record has been undone, no calls can make the graph accept it again.
pub fn second_undo_is_refused(edit graph: Graph, record: Record, between: [Call]) -> Bool {
  claim result

  undo(edit graph, record) catch _ { return true }
  spec undone = graph
  for call in between {
    invariant graph.remembers_history_of(undone)

    make(edit graph, call) catch _ {}
  }

  undo(edit graph, record) catch _ { return true }
  false
}

// Whatever calls follow an application, its record is never foreign, and it's only said to be
// undone already if one of them offered a record that stands for it.
pub fn own_record_is_known(edit graph: Graph, found: Match, between: [Call]) -> (Record, Refusal)? {
  claim if result is some((record, refusal)) {
    refusal != :foreign_record
      and (refusal != :already_undone or any call in between { call.offers(record) })
  }

  record = apply(edit graph, found) catch _ { return none }
  for at, call in between {
    invariant graph.has_made(record.change)
    invariant if graph.has_undone(record.change.number) {
      any earlier in between[..at] { earlier.offers(record) }
    }

    make(edit graph, call) catch _ {}
  }

  undo(edit graph, record) catch refusal { return (record, refusal) }
  none
}

spec fn Call.offers(self, record: Record) -> Bool {
  match self {
    :undo(offered) => offered.is_like(record)
    :undo_all(records) => any offered in records { offered.is_like(record) }
    else => false
  }
}

fn make(edit graph: Graph, call: Call) {
  claim graph.remembers_history_of(old graph)
  claim every record: Record {
    if (old graph).has_made(record.change)
        and graph.has_undone(record.change.number)
        and not (old graph).has_undone(record.change.number) {
      succeeds and call.offers(record)
    }
  }

  match call {
    :add_node(label) => _ = graph.add_node(label)
    :add_edge(from, label, to) => _ = graph.add_edge(from, label, to)
    :remove_node(node) => graph.remove_node(node)
    :remove_edge(edge) => graph.remove_edge(edge)
    :apply(found) => _ = apply(edit graph, found)
    :apply_batch(matches) => _ = apply_batch(edit graph, matches)
    :run(rules, max_steps, within) => _ = run(edit graph, rules, max_steps, within)
    :run_in_batches(rules, max_steps, within) =>
      _ = run_in_batches(edit graph, rules, max_steps, within)
    :undo(record) => undo(edit graph, record)
    :undo_all(records) => undo_all(edit graph, records)
  }
}
