// Tasks that wait for each other. Each test takes a moment if a run goes straight to the task that
// a step has freed, and runs into a test's limit if it passes over all the others on the way.

import graph_rewrite { Graph, Item, NodeId, Rule, run }
import random

import ./helpers { graph_of, n }

const size = 20_000

fn finish_in_turn() -> Rule {
  Rule.new(
    "finish",
    keep: [:node("t", "task")],
    absent: [[:node("other", "task"), :edge("t", "waits for", "other")]],
    relabel: [:node("t", "done")],
  )
}

fn oldest_first() -> List<NodeId> { List.filled_by(size, at => n(at)) }

// Each task waits for the next in the list.
fn chain(tasks: [NodeId]) -> Graph {
  var graph = graph_of(List.filled(tasks.size, "task"))
  for at in 1..tasks.size { graph.add_edge(tasks[at - 1], "waits for", tasks[at]) }
  graph
}

type Order = forward | backward | shuffled

test "a chain of tasks is finished from its end, in whatever order they were added" {
  var tasks = oldest_first(), rng = random.new(1)
  match each(Order.all) {
    :forward => {}
    :backward => tasks.reverse()
    :shuffled => rng.shuffle(edit tasks)
  }

  var graph = chain(tasks)
  done = run(edit graph, [finish_in_turn()], size)
  expect done.ending == :finished
  expect done.records.filter_map(record => record.node("t")) == tasks.reversed()
}

test "a limit leaves just the last tasks of a chain done" {
  var graph = chain(oldest_first())
  expect run(edit graph, [finish_in_turn()], 100).ending == :step_limit
  expect graph.node_ids().filter(id => graph.label(id) == "done") == oldest_first()[19_900..]
}

test "a selected half of a chain is finished, unless it waits for the other half" {
  var graph = chain(oldest_first())
  stuck = run(edit graph, [finish_in_turn()], size, within: oldest_first()[..10_000])
  expect stuck.ending == :finished and stuck.records.is_empty()
  done = run(edit graph, [finish_in_turn()], size, within: oldest_first()[10_000..])
  expect done.ending == :finished and done.records.size == 10_000
}
