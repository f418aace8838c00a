// Rules that delete many like ports. Each test takes a moment if a search sees that there are too
// few to be had, and runs into a test's limit if it tries them in every order.

import graph_rewrite { Graph, Item, NodeId, Rule }
import graph_rewrite { check, find, find_batch, find_candidates, undo_all }
import random { Rng }

import ./helpers { Mode, add_switch, e, n, ports, run_by, switch_with }

fn scrap() -> Rule {
  Rule.new("scrap", delete: [Item.node("s", "switch")] + ports(48))
}

fn strip() -> Rule {
  Rule.new("strip", keep: [:node("s", "switch")], delete: ports(48))
}

fn switch_in_use(port: Int) -> Graph {
  var graph = switch_with(48)
  graph.add_edge(n(port), "cable", graph.add_node("lamp"))
  graph
}

test "a switch's ports aren't deleted while one has a cable" {
  rule = each(scrap(), strip())
  port = each(48, 1)
  var graph = switch_in_use(port)
  expect find(graph, rule).is_empty() and find_batch(graph, [rule]).is_empty()
  for mode in Mode.all {
    done = run_by(mode, edit graph, [rule], 10)
    expect done.ending == :finished and done.records.is_empty()
  }

  expect find_candidates(graph, rule, limit: 1).map(found => check(graph, found))
    == [some(:dangling(n(port), e(48)))]
}

test "of two switches, just the one with no cable is deleted" {
  var graph = switch_in_use(48)
  add_switch(edit graph, 48)
  start = graph
  done = run_by(each(Mode.all), edit graph, [scrap()], 10)
  expect done.ending == :finished and done.records.size == 1 and graph == switch_in_use(48)
  undo_all(edit graph, done.records)
  expect graph == start
}

// How a rule asks for each of its ports.
type Wording = plain | any_label | one_variable | own_variable

// Why a port can't be deleted with its switch.
type Obstacle = cable | second_edge | other_label | unplugged | unselected

data Design { count: Size, wording: Wording, is_outward: Bool, keeps_switch: Bool, has_fan: Bool }

fn Design.rule(self, edit rng: Rng) -> Rule {
  var names = List.filled_by(@count, at => "p{at}")
  var items: List<Item> = names.map(name => match @wording {
    :plain => Item.node(name, "port")
    :any_label => Item.any_node(name)
    :one_variable => Item.node_with(name, :variable("kind"))
    :own_variable => Item.node_with(name, :variable(name))
  })

  if @has_fan {
    names.push("f")
    items.push(:node("f", "fan"))
  }

  for name in names {
    items.push(if @is_outward { :edge("s", "has", name) } else { :edge(name, "has", "s") })
  }

  rng.shuffle(edit items)
  switch: List<Item> = [:node("s", "switch")]
  if @keeps_switch {
    Rule.new("strip", switch, items)
  } else {
    Rule.new("scrap", [], switch + items)
  }
}

fn Design.attach(self, edit graph: Graph, switch: NodeId, label: Text, part: NodeId) {
  (from, to) = if @is_outward { (switch, part) } else { (part, switch) }
  graph.add_edge(from, label, to)
}

// Adds a switch with all its parts. If there's an obstacle, it's at any one of the ports.
fn Design.build(
  self,
  edit rng: Rng,
  edit graph: Graph,
  edit unselected: List<NodeId>,
  obstacle: Obstacle?,
) {
  switch = graph.add_node("switch")
  if @has_fan { @attach(edit graph, switch, "has", graph.add_node("fan")) }
  odd_one = rng.below(@count)
  for at in 0..@count {
    port = graph.add_node("port")
    own = if at == odd_one { obstacle } else { none }
    if own != :unplugged {
      @attach(edit graph, switch, if own == :other_label { "had" } else { "has" }, port)
    }

    if own == :cable { graph.add_edge(graph.add_node("lamp"), "cable", port) }
    if own == :second_edge { @attach(edit graph, switch, "has", port) }
    if own == :unselected { unselected.push(port) }
  }
}

test "however a rule words its like ports, a run deletes them just where all of them can go" {
  wording = each(Wording.all)
  obstacle = each(Obstacle.all)
  for seed in 0..8 {
    var rng = random.new(u64(100 * seed + 10 * Int(wording) + Int(obstacle)))
    design = Design {
      count: 64 - 8 * seed,
      wording,
      is_outward: rng.below(2) == 0,
      keeps_switch: rng.below(2) == 0,
      has_fan: rng.below(2) == 0,
    }

    free = rng.below(3)
    var obstacles: List<Obstacle?> = [some(obstacle)]
    obstacles.grow_by(free, none)
    rng.shuffle(edit obstacles)
    var start = Graph.new(), unselected = List<NodeId>()
    for own in obstacles { design.build(edit rng, edit start, edit unselected, own) }
    selection = start.node_ids().filter(id => not unselected.has(id))
    rule = design.rule(edit rng)
    expect find(start, rule, limit: 1, within: selection).size == min(free, 1)
    expect find_batch(start, [rule], within: selection).size == free
    for mode in Mode.all {
      var graph = copy start
      done = run_by(mode, edit graph, [rule], 10, selection)
      expect done.ending == :finished and done.records.size == free
    }
  }
}

test "a large switch gives up its ports 48 at a time, until it has too few" {
  var graph = switch_with(3 * 48 - 1)
  if each(false, true) { graph.add_edge(n(0), "has", graph.add_node("fan")) }
  unplug = Rule.new(
    "unplug",
    keep: [Item.node("s", "switch")] + ports(48).filter(item => item is :node(_, _)),
    delete: ports(48).filter(item => item is :edge(_, _, _)),
  )

  done = run_by(each(Mode.all), edit graph, [each(strip(), unplug)], 10)
  expect done.ending == :finished and done.records.size == 2
  expect find_candidates(graph, strip()).is_empty()
}
