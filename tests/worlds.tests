// Small random graphs and rules. They use few labels, so that matches are common and overlap.

import graph_rewrite { Graph, Item, Rule }
import random { Rng }

import ./helpers { n }

// A rule as its author wrote it.
pub data Written {
  name: Text,
  keep: List<Item>,
  delete: List<Item>,
  add: List<Item>,
  absent: List<List<Item>>,
}

pub fn Written.rule(self) -> Rule { Rule.new(@name, @keep, @delete, @add, @absent) }

pub fn random_graph(edit rng: Rng, max_edges: Int = 6) -> Graph {
  var graph = Graph.new()
  size = 1 + rng.below(5)
  for _ in 0..size { graph.add_node(random_label(edit rng)) }
  for _ in 0..rng.below(max_edges + 1) {
    graph.add_edge(n(rng.below(size)), random_label(edit rng), n(rng.below(size)))
  }

  graph
}

pub fn random_rule(edit rng: Rng, name: Text) -> Written {
  kept = names("k", rng.below(3))
  deleted = names("d", rng.below(5) / 3)
  added = names("a", rng.below(3))
  keep = random_items(edit rng, kept, kept, max_edges: 1, has_wildcards: true)
  delete = random_items(
    edit rng,
    deleted,
    kept + deleted,
    max_edges: 1 + deleted.size,
    has_wildcards: true,
  )
  add = random_items(edit rng, added, kept + added, max_edges: 2, has_wildcards: false)
  var absent = List<List<Item>>()
  for _ in 0..rng.below(3) {
    own = names("x", rng.below(3))
    items = random_items(edit rng, own, kept + deleted + own, max_edges: 2, has_wildcards: true)
    if not items.is_empty() { absent.push(items) }
  }

  Written { name, keep, delete, add, absent }
}

fn names(prefix: Str, count: Int) -> List<Text> { List.filled_by(count, at => "{prefix}{at}") }

fn random_label(edit rng: Rng) -> Text {
  if rng.below(2) == 0 { "p" } else { "q" }
}

fn random_items(
  edit rng: Rng,
  nodes: [Text],
  ends: [Text],
  max_edges: Int,
  has_wildcards: Bool,
) -> List<Item> {
  var items = List<Item>()
  for name in nodes {
    is_wild = has_wildcards and rng.below(2) == 0
    items.push(if is_wild { :any_node(name) } else { :node(name, random_label(edit rng)) })
  }

  if ends.is_empty() { return items }
  for _ in 0..rng.below(max_edges + 1) {
    from = ends[rng.below(ends.size)]
    to = ends[rng.below(ends.size)]
    is_wild = has_wildcards and rng.below(2) == 0
    items.push(if is_wild { :any_edge(from, to) } else { :edge(from, random_label(edit rng), to) })
  }

  rng.shuffle(edit items)
  items
}

// A rule that only looks, but for more than `random_rule` does.
pub fn random_large_pattern(edit rng: Rng) -> Written {
  nodes = names("k", 2 + rng.below(3))
  keep = random_items(edit rng, nodes, nodes, max_edges: 5, has_wildcards: true)
  Written { name: "large", keep, delete: [], add: [], absent: [] }
}
