import graph_rewrite { Graph, Match, Rule, UnknownName }
import graph_rewrite {
  apply, apply_batch, check, conflicts, find, find_batch, find_candidates, undo, undo_all,
}
import random

import ./helpers { Mode, e, finish, finish_in_turn, graph_of, n, only_candidate, run_by, spread }
import ./model { expect_safe_steps, safe_places }
import ./worlds { CapShape, RuleKind, random_graph, random_selection, rule_of_kind }

fn texts(matches: [Match]) -> List<Text> { matches.map(found => "{found}") }

fn tasks(count: Size) -> Graph { graph_of(List.filled(count, "task")) }

fn note() -> Rule { Rule.new("note", add: [:node("new", "note")]) }

fn merge() -> Rule {
  Rule.new("merge", keep: [:node_with("a", :variable("x"))], delete: [
    :node_with("b", :variable("x")),
  ])
}

// A plug n0 that's wired to the lamps n2 and n4, through the relays n1 and n3.
fn two_lamps() -> Graph {
  graph_of(
    ["plug", "relay", "lamp", "relay", "lamp"],
    [(0, "wire", 1), (1, "wire", 2), (0, "wire", 3), (3, "wire", 4)],
  )
}

fn splice() -> Rule {
  Rule.new(
    "splice",
    keep: [:any_node("a"), :any_node("b")],
    delete: [:node("r", "relay"), :edge("a", "wire", "r"), :edge("r", "wire", "b")],
    add: [:edge("a", "wire", "b")],
  )
}

test "just the selected nodes match, whatever their order, repeats and strays" {
  expected: List<Text> = ["finish(t=n1)", "finish(t=n3)"]
  selection = each([n(1), n(3)][..], [n(3), n(1), n(1), n(99)][..])
  expect texts(find(tasks(4), finish(), within: selection)) == expected
  expect texts(find_candidates(tasks(4), finish(), within: selection)) == expected
  expect texts(find_batch(tasks(4), [finish()], within: selection)) == expected
}

test "a limit only counts the matches within a selection" {
  expect texts(find(tasks(4), finish(), limit: 1, within: [n(1), n(3)])) == ["finish(t=n1)"]
  expect texts(find_candidates(tasks(4), finish(), limit: 1, within: [n(1), n(3)]))
    == ["finish(t=n1)"]
  expect texts(find_batch(tasks(4), [finish()], 1, within: [n(1), n(3)])) == ["finish(t=n1)"]
}

test "a name that's held to an unselected node gives no match" {
  selection = [n(1), n(3)]
  expect find(tasks(4), finish(), at: [("t", n(0))], within: selection).is_empty()
  expect find_candidates(tasks(4), finish(), at: [("t", n(0))], within: selection).is_empty()
  expect texts(find(tasks(4), finish(), at: [("t", n(3))], within: selection)) == ["finish(t=n3)"]
  expect find(tasks(4), finish(), at: [("x", n(0))], within: []) fails UnknownName { name: "x", .. }
}

test "every node that a match keeps or deletes has to be selected" {
  expect texts(find(two_lamps(), splice(), within: [n(0), n(1), n(2)]))
    == ["splice(a=n0, b=n2, r=n1, e0, e1)"]
  selection = each([n(0), n(2), n(4)], [n(1), n(2), n(3)])
  expect find(two_lamps(), splice(), within: selection).is_empty()
  expect find_candidates(two_lamps(), splice(), within: selection).is_empty()
}

test "a variable's label is only looked up within a selection" {
  expect texts(find(graph_of(["a", "a", "a", "b"]), merge(), within: [n(0), n(1), n(3)]))
    == ["merge(a=n0, b=n1, $x=a)", "merge(a=n1, b=n0, $x=a)"]
}

test "an empty selection only has the match of a rule that needs nothing" {
  expect find(tasks(4), finish(), within: []).is_empty()
  expect find_batch(tasks(4), [finish()], within: []).is_empty()
  expect find(tasks(4), finish(), within: none).size == 4
  expect texts(find(tasks(4), note(), within: [])) == ["note()"]
}

test "a match from a selection is applied and undone like any other" {
  var graph = tasks(4)
  matches = find(graph, finish(), within: [n(2)])
  expect matches == find(graph, finish(), at: [("t", n(2))])
  record = apply(edit graph, matches[0])
  expect graph == graph_of(["task", "task", "done", "task"])
  undo(edit graph, record)
  expect graph == tasks(4)
}

test "an edge that leads out of a selection still stops a deletion" {
  var graph = two_lamps()
  (from, to) = each((n(1), n(4)), (n(4), n(1)))
  graph.add_edge(from, "wire", to)
  selection = [n(0), n(1), n(2)]
  [found] = find_candidates(graph, splice(), within: selection) else panic("there's one match")
  expect check(graph, found) == :dangling(n(1), e(4))
  expect find(graph, splice(), within: selection).is_empty()
}

test "what's outside a selection still forbids a match" {
  graph = graph_of(["task", "task", "task"], [(0, "waits for", 2)])
  expect texts(find(graph, finish_in_turn(), within: [n(0), n(1)])) == ["finish(t=n1)"]
}

test "a batch has one of two selected matches that conflict" {
  expect texts(find_batch(graph_of(["a", "a", "a", "b"]), [merge()], within: [n(0), n(1), n(3)]))
    == ["merge(a=n0, b=n1, $x=a)"]
}

// Plugs a spare into a switch, unless the switch has three ports.
fn plug_in_spare() -> Rule {
  cap = CapShape { repeat: :spoke, is_outward: true, edge_label: "has", node_label: "port" }
  Rule.new(
    "plug in",
    keep: [:node("s", "switch"), :node("p", "spare")],
    add: [:edge("s", "has", "p")],
    absent: [cap.items(3)],
    relabel: [:node("p", "port")],
  )
}

// A switch n0 that has the ports n1 and n2, and the spares n3 and n4.
fn nearly_full_switch() -> Graph {
  graph_of(["switch", "port", "port", "spare", "spare"], [(0, "has", 1), (0, "has", 2)])
}

test "a batch counts a switch's unselected ports toward its cap" {
  var graph = nearly_full_switch()
  selection = [n(0), n(3), n(4)]
  expect find(graph, plug_in_spare(), within: selection).size == 2
  expect apply_batch(edit graph, find_batch(graph, [plug_in_spare()], within: selection)).size == 1
}

test "a batch has a selection's matches, as far as they don't conflict" {
  kind = each(RuleKind.blind, RuleKind.blind_varied)
  var trimmed = 0
  for seed in 0..1500 {
    var rng = random.new(u64(seed))
    graph = random_graph(edit rng)
    rules = List.filled_by(3, at => rule_of_kind(edit rng, kind, graph, "rule {at}").rule())
    selection = random_selection(edit rng, graph)
    safe = rules.flat_map(rule => find(graph, rule, within: selection))
    batch = find_batch(graph, rules, within: selection)
    expect batch.first() == safe.first() and batch.all(found => safe.has(found))
    expect conflicts(graph, batch).is_empty()
    if conflicts(graph, safe).is_empty() { expect batch == safe } else { trimmed += 1 }
  }

  expect trimmed > 100
}

test "a run finishes once the selected tasks are done, and can be undone" {
  var graph = tasks(4)
  done = run_by(each(Mode.all), edit graph, [finish()], each(10, 2), within: [n(1), n(3)])
  expect done.ending == :finished and done.records.size == 2
  expect graph == graph_of(["task", "done", "task", "done"])
  undo_all(edit graph, done.records)
  expect graph == tasks(4)
}

test "a run hasn't finished while a selected task is left" {
  var graph = tasks(4)
  done = run_by(each(Mode.all), edit graph, [finish()], 1, within: [n(1), n(3)])
  expect done.ending == :step_limit and done.records.size == 1
}

test "a run only takes out the selected relay" {
  var graph = two_lamps()
  done = run_by(each(Mode.all), edit graph, [splice()], 10, within: [n(0), n(1), n(2)])
  expect done.ending == :finished and done.records.size == 1
  expect graph.node_ids() == [n(0), n(2), n(3), n(4)] and graph.edge_ids() == [e(2), e(3), e(4)]
  expect "{graph}".ends_with("e4: n0 -wire-> n2")
}

fn sprout() -> Rule {
  Rule.new("sprout", delete: [:node("s", "seed")], add: [:node("new", "sprout")])
}

test "what a run adds counts as selected" {
  var graph = graph_of(["seed", "seed"])
  grow = Rule.new("grow", keep: [:node("s", "sprout")], relabel: [:node("s", "tree")])
  done = run_by(each(Mode.all), edit graph, [sprout(), grow], 10, within: [n(0)])
  expect done.ending == :finished and done.records.size == 2
  expect "{graph}" == "n1: seed\nn2: tree"
}

test "a second run doesn't inherit what the first added" {
  mode = each(Mode.all)
  bloom = Rule.new("bloom", keep: [:node("s", "sprout")], relabel: [:node("s", "flower")])
  rules = [sprout(), bloom]
  var graph = graph_of(["seed"])
  expect run_by(mode, edit graph, rules, 1, within: [n(0)]).ending == :step_limit
  expect "{graph}" == "n1: sprout"

  second = run_by(mode, edit graph, rules, 10, within: [n(0)])
  expect second.ending == :finished and second.records.is_empty()

  wider = run_by(mode, edit graph, rules, 10, within: [n(0), n(1)])
  expect wider.ending == :finished and wider.records.size == 1
  expect "{graph}" == "n1: flower"

  var afresh = graph_of(["seed"])
  expect run_by(mode, edit afresh, rules, 10, within: [n(0)]).records.size == 2
  expect afresh == graph
}

test "a selection that's kept across an undo may come to mean a newer node" {
  var graph = graph_of(["seed"])
  record = apply(edit graph, only_candidate(graph, sprout()))
  selection = record.added().nodes.keys()
  expect selection == [n(1)]

  undo(edit graph, record)
  look = Rule.new("look", keep: [:any_node("a")])
  expect find(graph, look, within: selection).is_empty()
  expect graph.add_node("stone") == n(1)
  expect texts(find(graph, look, within: selection)) == ["look(a=n1)"]
}

test "a run only merges the selected nodes" {
  var graph = graph_of(["a", "a", "a", "b"])
  done = run_by(each(Mode.all), edit graph, [merge()], 10, within: [n(0), n(1), n(3)])
  expect done.ending == :finished and done.records.size == 1
  expect "{graph}" == "n0: a\nn2: a\nn3: b"
}

test "a run in an empty selection can only add" {
  mode = each(Mode.all)
  var graph = tasks(4)
  idle = run_by(mode, edit graph, [finish()], 10, within: [])
  expect idle.ending == :finished and idle.records.is_empty()
  expect run_by(mode, edit graph, [note()], 3, within: []).ending == :step_limit
  expect graph == graph_of(List.filled(4, "task") + List.filled(3, "note"))
}

test "a run counts a switch's unselected ports toward its cap" {
  var graph = nearly_full_switch()
  done = run_by(each(Mode.all), edit graph, [plug_in_spare()], 10, within: [n(0), n(3), n(4)])
  expect done.ending == :finished and done.records.size == 1
}

test "a cascade stops at the first node that isn't selected" {
  wires = List.filled_by(9, at => (at + 1, "wire", at))
  var graph = graph_of(List.filled(9, "off") + ["on"], wires)
  selection = graph.node_ids().filter(id => id != n(2))
  expect run_by(each(Mode.all), edit graph, [spread()], 10, within: selection).ending == :finished
  expect graph == graph_of(List.filled(3, "off") + List.filled(7, "on"), wires)
}

test "a run takes only safe steps in its selection, and says truly whether it finished there" {
  set_time_limit(120s)
  mode = each(Mode.all)
  kind = each(RuleKind.all)
  var unfinished_outside = 0, on_added_nodes = 0
  for seed in 0..1500 {
    var rng = random.new(u64(seed))
    start = random_graph(edit rng)
    written = List.filled_by(2, at => rule_of_kind(edit rng, kind, start, "rule {at}"))
    selection = random_selection(edit rng, start)
    var graph = copy start
    done = run_by(mode, edit graph, written.map(rule => rule.rule()), rng.below(8), selection)
    grown = expect_safe_steps(copy start, written, done, end: graph, selection: copy selection)
    on_added_nodes += done.records.count(
      record => record.found.nodes.any(id => start.label(id) is none)
    )
    left = written.flat_map(rule => safe_places(graph, rule))
    expect (done.ending == :step_limit) == left.any(place => place.is_within(grown))
    if done.ending == :finished and not left.is_empty() { unfinished_outside += 1 }
    for id in start.node_ids().filter(id => not selection.has(id)) {
      expect graph.label(id) == start.label(id) and graph.edges_at(id) == start.edges_at(id)
    }

    undo_all(edit graph, done.records)
    expect graph == start
  }

  expect unfinished_outside > 50 and on_added_nodes > 50
}

test "selecting every node gives the same answers as no selection, in the same order" {
  kind = each(RuleKind.all)
  for seed in 0..500 {
    var rng = random.new(u64(seed))
    graph = random_graph(edit rng, max_nodes: 8)
    rules = List.filled_by(3, at => rule_of_kind(edit rng, kind, graph, "rule {at}").rule())
    var all = graph.node_ids()
    rng.shuffle(edit all)
    expect find_batch(graph, rules, limit: 12, within: all) == find_batch(graph, rules, limit: 12)
    for mode in Mode.all {
      var selected = copy graph, whole = copy graph
      one = run_by(mode, edit selected, rules, 8, within: all)
      other = run_by(mode, edit whole, rules, 8)
      expect one.records.map(record => record.found) == other.records.map(record => record.found)
      expect one.ending == other.ending and selected == whole
    }

    for rule in rules {
      expect find(graph, rule, limit: 50, within: all) == find(graph, rule, limit: 50)
      expect find_candidates(graph, rule, limit: 50, within: all)
        == find_candidates(graph, rule, limit: 50)
    }
  }
}
