// A slow, plain version of matching and rewriting, which works from a rule as it was written.

import graph_rewrite { Edge, EdgeId, Graph, Item, Match, NodeId, Piece }
import graph_rewrite { apply, check, find, find_candidates, undo }
import random

import ./worlds { RuleKind, Written, random_graph, random_large_pattern, random_rule, rule_for }

pub data Place { names: List<Text> = [], nodes: List<NodeId> = [], edges: List<EdgeId> = [] }

fn Place.node(self, name: Text) -> NodeId { @nodes[@names.find(name) else panic("no such name")] }

// Tries every node for each of the items' nodes, and then every edge for each of their edges.
fn places(graph: Graph, items: [Item], start: Place) -> List<Place> {
  var all: List<Place> = [start]
  for item in items {
    match item {
      :node(name, label) => all = with_node(graph, all, name, label)
      :any_node(name) => all = with_node(graph, all, name, none)
      else => {}
    }
  }

  for item in items {
    match item {
      :edge(from, label, to) => all = with_edge(graph, all, from, label, to)
      :any_edge(from, to) => all = with_edge(graph, all, from, none, to)
      else => {}
    }
  }

  all
}

fn with_node(graph: Graph, all: [Place], name: Text, label: Text?) -> List<Place> {
  all.flat_map(
    place => graph.node_ids()
      .filter(id => not place.nodes.has(id) and (label is none or graph.label(id) == label))
      .map(id => Place { ..place, names: place.names + [name], nodes: place.nodes + [id] })
  )
}

fn with_edge(graph: Graph, all: [Place], from: Text, label: Text?, to: Text) -> List<Place> {
  all.flat_map(
    place => graph.edge_ids()
      .filter(id => {
        edge = graph.edge(id) else panic("it was just listed")
        not place.edges.has(id)
          and edge.from == place.node(from)
          and edge.to == place.node(to)
          and (label is none or label == edge.label)
      })
      .map(id => Place { ..place, edges: place.edges + [id] })
  )
}

fn is_node(item: Item) -> Bool { item is :node(_, _) | :any_node(_) }

fn contents(graph: Graph) -> Piece {
  Piece {
    nodes: Map.of(graph.node_ids(), id => (id, graph.label(id) else panic("it was just listed"))),
    edges: Map.of(graph.edge_ids(), id => (id, graph.edge(id) else panic("it was just listed"))),
  }
}

fn after_deleting(graph: Graph, written: Written, place: Place) -> Piece {
  var rest = contents(graph)
  for id in place.nodes.last_items(written.delete.count(is_node)) { rest.nodes.swap_remove(id) }
  for id in place.edges.last_items(written.delete.count(item => not is_node(item))) {
    rest.edges.swap_remove(id)
  }

  rest
}

type Verdict = safe | dangling | forbidden

fn verdict(graph: Graph, written: Written, place: Place) -> Verdict {
  rest = after_deleting(graph, written, place)
  if rest.edges.any((_, edge) => not rest.nodes.has(edge.from) or not rest.nodes.has(edge.to)) {
    return :dangling
  }

  if written.absent.all(items => places(graph, items, place).is_empty()) {
    :safe
  } else {
    :forbidden
  }
}

pub fn safe_places(graph: Graph, written: Written) -> List<Place> {
  places(graph, written.keep + written.delete, Place {})
    .filter(place => verdict(graph, written, place) == :safe)
}

// This is for a graph that nothing has been removed from, whose next numbers are its counts.
fn rewritten(graph: Graph, written: Written, take place: Place) -> Piece {
  var piece = after_deleting(graph, written, place)
  var next_node = graph.node_count(), next_edge = graph.edge_count()
  for item in written.add {
    :node(name, label) = item else continue
    piece.nodes[NodeId { number: next_node }] = label
    place.names.push(name)
    place.nodes.push(NodeId { number: next_node })
    next_node += 1
  }

  for item in written.add {
    :edge(from, label, to) = item else continue
    piece.edges[EdgeId { number: next_edge }] = Edge {
      from: place.node(from),
      label,
      to: place.node(to),
    }

    next_edge += 1
  }

  piece
}

fn same_places(matches: [Match], expected: [Place]) -> Bool {
  matches.map(found => (found.nodes, found.edges)).sorted()
    == expected.map(place => (place.nodes, place.edges)).sorted()
}

test "matching, checking, applying and undoing agree with the model" {
  kind = each(RuleKind.all)
  var seen = Map<Verdict, Int>(), wide_deletions = 0, long_sightings = 0
  for seed in 0..3000 {
    var rng = random.new(u64(seed))
    graph = random_graph(edit rng)
    written = rule_for(edit rng, kind, graph, "rule")
    rule = written.rule()
    expected = places(graph, written.keep + written.delete, Place {})
    candidates = find_candidates(graph, rule)
    expect same_places(candidates, expected)
    expect same_places(find(graph, rule), safe_places(graph, written))

    for found in candidates {
      place = expected.first_where(
        other => other.nodes == found.nodes and other.edges == found.edges
      ) else panic("the places were the same")
      outcome = verdict(graph, written, place)
      seen.increment(outcome)
      var changed = copy graph
      match outcome {
        :dangling => expect apply(edit changed, found) fails :dangling(_, _)
        :forbidden => expect apply(edit changed, found) fails :forbidden(_)
        :safe => {
          record = apply(edit changed, found)
          expect contents(changed) == rewritten(graph, written, place)
          undo(edit changed, record)
          if found.deleted_nodes().size > 2 and found.deleted_edges().size > 2 {
            wide_deletions += 1
          }
        }
      }

      if check(graph, found) is some(:forbidden(sighting)) {
        expect places(graph, written.absent[sighting.absent], place).any(
          other => other.nodes == place.nodes + sighting.nodes
            and other.edges == place.edges + sighting.edges
        )
        if sighting.edges.size > 3 { long_sightings += 1 }
      }

      expect (check(graph, found) is none) == (outcome == :safe)
      expect changed == graph and find_candidates(changed, rule) == candidates
    }
  }

  expect Verdict.all.all(outcome => seen[outcome] > 200)
  if kind == :traced { expect wide_deletions > 200 and long_sightings > 100 }
}

test "holding a name to a node gives just the matches that have it there" (seed: u64) {
  var rng = random.new(seed)
  graph = random_graph(edit rng)
  written = random_rule(edit rng, "rule")
  expected = safe_places(graph, written)
  for name in expected.first_items(1).flat_map(place => place.names) {
    for id in graph.node_ids() {
      pinned = find(graph, written.rule(), at: [(name, id)])
      expect same_places(pinned, expected.filter(place => place.node(name) == id))
    }
  }
}

test "larger patterns in denser graphs are found just where the model finds them" {
  var with_matches = 0
  for seed in 0..1500 {
    var rng = random.new(u64(seed))
    graph = random_graph(edit rng, max_edges: 16)
    written = random_large_pattern(edit rng)
    expected = places(graph, written.keep, Place {})
    expect same_places(find(graph, written.rule()), expected)
    if expected.any(place => place.edges.size > 2) { with_matches += 1 }
  }

  expect with_matches > 50
}
