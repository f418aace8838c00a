// Batches with a limit, where many of the matches forbid each other.

import graph_rewrite { Graph, Rule, find_batch, run_in_batches }

import ./helpers { add_switch, n }

fn uplink() -> Rule {
  Rule.new(
    "uplink",
    keep: [:node("s", "switch"), :node("p", "port"), :edge("s", "has", "p")],
    add: [:edge("s", "uplink", "p")],
    absent: [[:edge("s", "uplink", "p")], [:any_node("q"), :edge("s", "uplink", "q")]],
  )
}

fn switches(count: Size) -> Graph {
  var graph = Graph.new()
  for _ in 0..count { add_switch(edit graph, 48) }
  graph
}

test "a batch has an uplink for each switch, up to its limit" {
  limit = each(0, 1, 4, 10, 11)
  batch = find_batch(switches(10), [uplink()], limit)
  expect batch.size == min(limit, 10)
  expect Set.of(batch.filter_map(found => found.node("s"))).size == batch.size
}

test "a run whose limit is just enough gives each switch one uplink" {
  var graph = switches(10_000)
  done = run_in_batches(edit graph, [uplink()], 10_000)
  expect done.ending == :finished and done.records.size == 10_000
  uplinks = graph.edge_ids().filter_map(id => graph.edge(id)).filter(edge => edge.label == "uplink")
  expect uplinks.map(edge => edge.from).sorted() == List.filled_by(10_000, at => n(49 * at))
}
