// Choosing a batch with a limit takes little memory, however many matches are left out.

import graph_rewrite { Graph, Item, Rule, find_batch }
import tasks

import ./helpers { graph_of, name_pair, two_named, x_and_y }

// The test fails if choosing the batch takes more than a megabyte.
fn size_of_frugal_batch(graph: Graph, rules: [Rule]) -> Size {
  tasks.isolated(tasks.Limits { memory: 1 << 20 }, () => find_batch(graph, rules, limit: 10).size)
}

test "a million pairs of one name are left out of a batch in little memory" {
  expect size_of_frugal_batch(graph_of(List.filled(1000, "Ann")), [name_pair()]) == 1
}

// What a rule adds for each pair of nodes.
type Trace = flag | named_node | named_loop | named_edge | flag_and_edge

// Returns what's added, and one of what that leaves behind, whose names start with the prefix.
fn tracing(trace: Trace, prefix: Text) -> (List<Item>, List<Item>) {
  (p, q) = ("{prefix}p", "{prefix}q")
  match trace {
    :flag => ([:node("new", "flag")], [:node(p, "flag")])
    :named_node => ([:node_with("new", x_and_y)], [:node(p, "Ann/Ann")])
    :named_loop => ([:edge_with("b", x_and_y, "b")], [:any_node(p), :edge(p, "Ann/Ann", p)])
    :named_edge =>
      ([:edge_with("a", x_and_y, "b")], [:any_node(p), :any_node(q), :edge(p, "Ann/Ann", q)])
    :flag_and_edge => ([:node("new", "flag"), :edge("a", "with", "b")], [:node(p, "flag")])
  }
}

test "whatever keeps matches out of a batch, they take little memory" {
  set_time_limit(120s)
  trace = each(Trace.all)
  tolerated = each(0, 1)
  forbids_itself = each(false, true)
  add = tracing(trace, "").0
  too_many = List.filled_by(tolerated + 1, at => "{at}").flat_map(at => tracing(trace, at).1)
  rules: List<Rule> = if forbids_itself {
    [Rule.new("both", two_named, add: add, absent: [too_many])]
  } else {
    [Rule.new("wary", absent: [too_many]), Rule.new("eager", two_named, add: add)]
  }

  graph = graph_of(List.filled(100, "Ann"))
  expect size_of_frugal_batch(graph, rules) == min(10, find_batch(graph, rules).size)
}

test "a batch doesn't remember why it left out each of a million matches" {
  set_time_limit(120s)
  (add, flag) = tracing(:flag_and_edge, "")
  eager = Rule.new("eager", keep: [:any_node("a"), :any_node("b")], add: add)
  graph = graph_of(List.filled(1000, "person"))
  expect size_of_frugal_batch(graph, [Rule.new("wary", absent: [flag]), eager]) == 1
}
