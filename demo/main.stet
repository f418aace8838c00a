// Tidies a workflow diagram by taking out the steps that do nothing.

import graph_rewrite { Graph, Rule }
import graph_rewrite { check, conflicts, find, find_candidates, run_in_batches, undo_all }

// An order goes through two empty steps to be packed, and through a third to be shipped. Someone
// has left a comment on the third.
fn workflow() -> Graph {
  var graph = Graph.new()
  steps = ["order", "empty", "empty", "pack", "empty", "ship"].map(label => graph.add_node(label))
  for at in 1..steps.size { graph.add_edge(steps[at - 1], "next", steps[at]) }
  graph.add_edge(graph.add_node("comment"), "about", steps[4])
  graph
}

fn main() {
  skip = Rule.new(
    "skip",
    keep: [:any_node("before"), :any_node("after")],
    delete: [
      :node("step", "empty"),
      :edge("before", "next", "step"),
      :edge("step", "next", "after"),
    ],
    add: [:edge("before", "next", "after")],
    absent: [[:edge("before", "next", "after")]],
  )

  var graph = workflow()
  Console.print("The diagram:\n{graph}\n\nWhere the rule matches:")
  for found in find_candidates(graph, skip) {
    verdict = check(graph, found).map(refusal => "refused, as {refusal}") else "safe"
    Console.print("{found}: {verdict}")
  }

  Console.print("\nThe safe matches can't go in one batch:")
  for conflict in conflicts(graph, find(graph, skip)) { Console.print("{conflict}") }

  done = run_in_batches(edit graph, [skip], max_steps: 100)
  ending = match done.ending {
    :finished => "Finished"
    :step_limit => "Stopped"
  }

  Console.print("\n{ending} after {done.records.size} steps:\n{graph}")
  undo_all(edit graph, done.records)
  Console.print("\nUndoing those restores the diagram: {graph == workflow()}")
}
