// Choosing a batch with a limit takes little memory, however many matches are left out.

import graph_rewrite { Graph, Rule, find_batch }
import tasks

import ./helpers { graph_of, name_pair }

// The test fails if choosing the batch takes more than a megabyte.
fn size_of_frugal_batch(graph: Graph, rules: [Rule]) -> Size {
  tasks.isolated(tasks.Limits { memory: 1 << 20 }, () => find_batch(graph, rules, limit: 10).size)
}

test "a million pairs of one name are left out of a batch in little memory" {
  expect size_of_frugal_batch(graph_of(List.filled(1000, "Ann")), [name_pair()]) == 1
}
