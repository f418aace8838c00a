// Rules that delete many like ports. Each test takes a moment if a search sees that there are too
// few to be had, and runs into a test's limit if it tries them in every order.

import graph_rewrite { Graph, Item, Rule, check, find, find_batch, find_candidates, undo_all }

import ./helpers { Mode, add_switch, e, n, ports, run_by, switch_with }

fn scrap() -> Rule {
  Rule.new("scrap", delete: [Item.node("s", "switch")] + ports(48))
}

fn strip() -> Rule {
  Rule.new("strip", keep: [:node("s", "switch")], delete: ports(48))
}

fn switch_in_use(port: Int) -> Graph {
  var graph = switch_with(48)
  graph.add_edge(n(port), "cable", graph.add_node("lamp"))
  graph
}

test "a switch's ports aren't deleted while one has a cable" {
  rule = each(scrap(), strip())
  port = each(48, 1)
  var graph = switch_in_use(port)
  expect find(graph, rule).is_empty() and find_batch(graph, [rule]).is_empty()
  for mode in Mode.all {
    done = run_by(mode, edit graph, [rule], 10)
    expect done.ending == :finished and done.records.is_empty()
  }

  expect find_candidates(graph, rule, limit: 1).map(found => check(graph, found))
    == [some(:dangling(n(port), e(48)))]
}

test "of two switches, just the one with no cable is deleted" {
  var graph = switch_in_use(48)
  add_switch(edit graph, 48)
  start = graph
  done = run_by(each(Mode.all), edit graph, [scrap()], 10)
  expect done.ending == :finished and done.records.size == 1 and graph == switch_in_use(48)
  undo_all(edit graph, done.records)
  expect graph == start
}
