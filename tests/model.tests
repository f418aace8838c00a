// A slow, plain version of matching and rewriting, which works from a rule as it was written.

import graph_rewrite { Conflict, Edge, EdgeId, Graph, Item, Label, Match, NodeId, Piece, Run }
import graph_rewrite {
  apply, apply_batch, check, conflicts, find, find_batch, find_candidates, undo,
}
import random

import ./helpers { n }
import ./worlds { CapShape, RuleKind, Written, random_graph, random_large_pattern, rule_of_kind }
import ./worlds { label_of, name_of, random_bit_part, random_selection, random_shape }

pub data Place {
  names: List<Text> = [],
  nodes: List<NodeId> = [],
  edges: List<EdgeId> = [],
  variables: Map<Text, Text> = Map(),
}

fn Place.node(self, name: Text) -> NodeId { @nodes[@names.find(name) else panic("no such name")] }

pub fn Place.is_within(self, selection: [NodeId]) -> Bool { @nodes.all(id => selection.has(id)) }

fn Place.written(self, item: Item) -> Text { @text(label_of(item) else panic("it has a label")) }

fn Place.text(self, label: Label) -> Text {
  match label {
    :text(text) => text
    :variable(name) => @variables[name]
    :joined(segments) => segments
      .map(segment => match segment {
        :text(text) => text
        :variable(name) => @variables[name]
      })
      .join("")
  }
}

fn Place.allows(self, wanted: Label?, label: Text) -> Bool {
  if wanted is some(:variable(name)) and not @variables.has(name) { return true }
  @text(wanted else return true) == label
}

// A variable keeps the first label that it meets.
fn Place.having_read(take self, wanted: Label?, label: Text) -> Place {
  if wanted is some(:variable(name)) { @variables[name] = label }
  self
}

fn ends_of(item: Item) -> (Text, Text)? {
  if item is :edge(from, _, to) | :any_edge(from, to) | :edge_with(from, _, to) {
    (from, to)
  } else {
    none
  }
}

fn is_node(item: Item) -> Bool { name_of(item) is not none }

// Tries every node for each of the items' nodes, and then every edge for each of their edges.
fn places(graph: Graph, items: [Item], start: Place) -> List<Place> {
  var all: List<Place> = [start]
  for item in items {
    if name_of(item) is some(name) { all = with_node(graph, all, name, label_of(item)) }
  }

  for item in items {
    if ends_of(item) is some((from, to)) { all = with_edge(graph, all, from, label_of(item), to) }
  }

  all
}

fn with_node(graph: Graph, all: [Place], name: Text, wanted: Label?) -> List<Place> {
  ids = graph.node_ids()
  all.flat_map(place => ids.filter_map(id => {
    label = graph.label(id) else panic("it was just listed")
    if place.nodes.has(id) or not place.allows(wanted, label) { return none }
    Place { ..place, names: place.names + [name], nodes: place.nodes + [id] }.having_read(
      wanted, label,
    )
  }))
}

fn with_edge(graph: Graph, all: [Place], from: Text, wanted: Label?, to: Text) -> List<Place> {
  ids = graph.edge_ids()
  all.flat_map(place => ids.filter_map(id => {
    edge = graph.edge(id) else panic("it was just listed")
    if place.edges.has(id)
        or edge.from != place.node(from)
        or edge.to != place.node(to)
        or not place.allows(wanted, edge.label) {
      return none
    }

    Place { ..place, edges: place.edges + [id] }.having_read(wanted, edge.label)
  }))
}

fn contents(graph: Graph) -> Piece {
  Piece {
    nodes: Map.of(graph.node_ids(), id => (id, graph.label(id) else panic("it was just listed"))),
    edges: Map.of(graph.edge_ids(), id => (id, graph.edge(id) else panic("it was just listed"))),
  }
}

fn after_deleting(graph: Graph, written: Written, place: Place) -> Piece {
  var rest = contents(graph)
  for id in place.nodes.last_items(written.delete.count(is_node)) { rest.nodes.swap_remove(id) }
  for id in place.edges.last_items(written.delete.count(item => not is_node(item))) {
    rest.edges.swap_remove(id)
  }

  rest
}

type Verdict = safe | dangling | forbidden

fn verdict(graph: Graph, written: Written, place: Place) -> Verdict {
  rest = after_deleting(graph, written, place)
  if rest.edges.any((_, edge) => not rest.nodes.has(edge.from) or not rest.nodes.has(edge.to)) {
    return :dangling
  }

  if written.absent.all(items => places(graph, items, place).is_empty()) {
    :safe
  } else {
    :forbidden
  }
}

pub fn safe_places(graph: Graph, written: Written) -> List<Place> {
  places(graph, written.keep + written.delete, Place {})
    .filter(place => verdict(graph, written, place) == :safe)
}

// Replays a run, and expects each step to be safe and within the selection, and the last to leave
// the graph `end`. Returns the selection, with the nodes that the run added.
pub fn expect_safe_steps(
  take graph: Graph,
  rules: [Written],
  done: Run,
  end: Graph,
  take selection: List<NodeId>,
) -> ignorable List<NodeId> {
  for found in done.records.map(record => record.found) {
    rule = rules.first_where(other => other.name == found.rule.name) else panic("it was given")
    expect safe_places(graph, rule).any(
      place => place.is_within(selection)
        and place.nodes == found.nodes
        and place.edges == found.edges
    )
    selection.append(apply(edit graph, found).added().nodes.keys())
  }

  expect graph == end
  selection
}

// This is for a graph that nothing has been removed from, whose next numbers are its counts.
fn rewritten(graph: Graph, written: Written, take place: Place) -> Piece {
  var piece = after_deleting(graph, written, place)
  for id, label in label_changes(graph, written, place) { piece.nodes[id] = label }
  var next_node = graph.node_count(), next_edge = graph.edge_count()
  for item in written.add {
    name = name_of(item) else continue
    piece.nodes[NodeId { number: next_node }] = place.written(item)
    place.names.push(name)
    place.nodes.push(NodeId { number: next_node })
    next_node += 1
  }

  for item in written.add {
    (from, to) = ends_of(item) else continue
    piece.edges[EdgeId { number: next_edge }] = Edge {
      from: place.node(from),
      label: place.written(item),
      to: place.node(to),
    }

    next_edge += 1
  }

  piece
}

fn same_places(matches: [Match], expected: [Place]) -> Bool {
  matches.map(found => (found.nodes, found.edges)).sorted()
    == expected.map(place => (place.nodes, place.edges)).sorted()
}

test "matching, checking, applying and undoing agree with the model" {
  kind = each(RuleKind.all)
  var seen = Map<Verdict, Int>(), wide_deletions = 0, long_sightings = 0
  for seed in 0..3000 {
    var rng = random.new(u64(seed))
    graph = random_graph(edit rng)
    written = rule_of_kind(edit rng, kind, graph, "rule")
    rule = written.rule()
    expected = places(graph, written.keep + written.delete, Place {})
    candidates = find_candidates(graph, rule)
    expect same_places(candidates, expected)
    expect same_places(find(graph, rule), safe_places(graph, written))

    for found in candidates {
      place = expected.first_where(
        other => other.nodes == found.nodes and other.edges == found.edges
      ) else panic("the places were the same")
      expect found.variables == place.variables
      outcome = verdict(graph, written, place)
      seen.increment(outcome)
      var changed = copy graph
      match outcome {
        :dangling => expect apply(edit changed, found) fails :dangling(_, _)
        :forbidden => expect apply(edit changed, found) fails :forbidden(_)
        :safe => {
          record = apply(edit changed, found)
          expect contents(changed) == rewritten(graph, written, place)
          expect record.relabeled()
              .map(change => (change.node, some(change.old_label), change.new_label))
            == label_changes(graph, written, place)
              .map((id, label) => (id, copy graph.label(id), label))
          undo(edit changed, record)
          if found.deleted_nodes().size > 2 and found.deleted_edges().size > 2 {
            wide_deletions += 1
          }
        }
      }

      if check(graph, found) is some(:forbidden(sighting)) {
        expect places(graph, written.absent[sighting.absent], place).any(
          other => other.nodes == place.nodes + sighting.nodes
            and other.edges == place.edges + sighting.edges
        )
        if sighting.edges.size > 3 { long_sightings += 1 }
      }

      expect (check(graph, found) is none) == (outcome == :safe)
      expect changed == graph and find_candidates(changed, rule) == candidates
    }
  }

  expect Verdict.all.all(outcome => seen[outcome] > 200)
  if kind == :traced { expect wide_deletions > 200 and long_sightings > 100 }
}

test "holding a name to a node gives just the matches that have it there" (seed: u64) {
  var rng = random.new(seed)
  graph = random_graph(edit rng)
  written = rule_of_kind(edit rng, each(RuleKind.all), graph, "rule")
  expected = safe_places(graph, written)
  for name in expected.first_items(1).flat_map(place => place.names) {
    for id in graph.node_ids() {
      pinned = find(graph, written.rule(), at: [(name, id)])
      expect same_places(pinned, expected.filter(place => place.node(name) == id))
    }
  }
}

test "a selection has just the matches whose nodes are all selected" {
  kind = each(RuleKind.all)
  var narrowed = 0
  for seed in 0..2000 {
    var rng = random.new(u64(seed))
    graph = random_graph(edit rng)
    written = rule_of_kind(edit rng, kind, graph, "rule")
    rule = written.rule()
    selection = random_selection(edit rng, graph)
    everywhere = places(graph, written.keep + written.delete, Place {})
    candidates = everywhere.filter(place => place.is_within(selection))
    safe = candidates.filter(place => verdict(graph, written, place) == :safe)
    matches = find(graph, rule, within: selection)
    expect same_places(find_candidates(graph, rule, within: selection), candidates)
    expect same_places(matches, safe)
    expect find(graph, rule, limit: 2, within: selection) == matches.first_items(2)
    expect find(graph, rule, within: graph.node_ids().filter(id => selection.has(id))) == matches
    if 0 < candidates.size < everywhere.size { narrowed += 1 }

    name = rng.choice((written.keep + written.delete).filter_map(name_of)) else continue
    for id in graph.node_ids() {
      pinned = find(graph, rule, at: [(name, id)], within: selection)
      expect same_places(pinned, safe.filter(place => place.node(name) == id))
    }
  }

  expect narrowed > 100
}

test "larger patterns in denser graphs are found just where the model finds them" {
  has_variables = each(false, true)
  var with_matches = 0
  for seed in 0..1500 {
    var rng = random.new(u64(seed))
    graph = random_graph(edit rng, max_edges: 16)
    var written = random_large_pattern(edit rng)
    if has_variables { written = written.varied(edit rng) }
    expected = places(graph, written.keep, Place {})
    expect same_places(find(graph, written.rule()), expected)
    if expected.any(place => place.edges.size > 2) { with_matches += 1 }
  }

  expect with_matches > 50
}

test "like parts are found just where the model finds them, whether or not there are enough" {
  var enough = 0, too_few = 0
  for seed in 0..4000 {
    var rng = random.new(u64(seed))
    shape = CapShape { ..random_shape(edit rng), repeat: :spoke }
    var graph = shape.random_hub(edit rng, has_spares: true)
    for _ in 0..2 {
      other = graph.add_node("p")
      if shape.is_outward {
        graph.add_edge(n(0), "p", other)
      } else {
        graph.add_edge(other, "p", n(0))
      }
    }

    kept = CapShape { ..random_shape(edit rng), repeat: :spoke, is_outward: shape.is_outward }
    var written = Written {
      name: "like parts",
      keep: [Item.node("s", "hub")] + kept.items(rng.below(3), "k"),
      delete: shape.items(1 + rng.below(3)),
      add: [],
      absent: [],
    }

    if rng.below(2) == 0 { written = written.varied(edit rng) }
    expected = safe_places(graph, written)
    expect same_places(find(graph, written.rule()), expected)
    if expected.is_empty() { too_few += 1 } else { enough += 1 }
  }

  expect enough > 1000 and too_few > 1000
}

data Step { written: Written, place: Place, found: Match }

// The labels that a rule changes at a place, with what it changes them to.
fn label_changes(graph: Graph, written: Written, place: Place) -> Map<NodeId, Text> {
  Map
    .of(
      written.relabel,
      item => (place.node(name_of(item) else panic("it's a node")), place.written(item)),
    )
    .filter((id, label) => graph.label(id) != label)
}

fn needs_label(step: Step, id: NodeId) -> Bool {
  (step.written.keep + step.written.delete + step.written.relabel).any(
    item => name_of(item) is some(name)
      and step.place.node(name) == id
      and label_of(item) is not none
  )
}

// Draws a graph that nothing has been removed from again, with some other labels.
fn redrawn(graph: Graph, labels: [Map<NodeId, Text>]) -> Graph {
  var piece = contents(graph), drawn = Graph.new()
  for changes in labels {
    for id, label in changes { piece.nodes[id] = label }
  }

  for _, label in piece.nodes { drawn.add_node(label) }
  for _, edge in piece.edges { drawn.add_edge(edge.from, edge.label, edge.to) }
  drawn
}

// Two of these steps change the same label, so they can never both be applied.
fn has_rivals(graph: Graph, steps: [Step], positions: [Size]) -> Bool {
  changed =
    positions.flat_map(at => label_changes(graph, steps[at].written, steps[at].place).keys())
  Set.of(changed).size < changed.size
}

// Adds what each step adds, and returns that.
fn add_all(edit graph: Graph, steps: [Step]) -> List<Place> {
  var added = List<Place>()
  for step in steps {
    var place = copy step.place, own = Place {}
    for item in step.written.add {
      name = name_of(item) else continue
      id = graph.add_node(place.written(item))
      place.names.push(name)
      place.nodes.push(id)
      own.nodes.push(id)
    }

    for item in step.written.add {
      (from, to) = ends_of(item) else continue
      own.edges.push(graph.add_edge(place.node(from), place.written(item), place.node(to)))
    }

    added.push(own)
  }

  added
}

// Adds all that the steps add to one graph, lets each set of them relabel it, and finds each way
// for one of them to be forbidden there by the others. A step is blamed if the same nodes and edges
// wouldn't be forbidden without it. It doesn't count if one that's blamed also deletes from those.
fn forbidding_conflicts(take graph: Graph, steps: [Step]) -> Set<Conflict> {
  changes = steps.map(step => label_changes(graph, step.written, step.place))
  added = add_all(edit graph, steps)
  positions: List<Size> = List.filled_by(steps.size, at => at)
  var sets: List<List<Size>> = [[]]
  for at in positions.filter(at => not changes[at].is_empty()) {
    sets.append(sets.map(set => set + [at]).filter(set => not has_rivals(graph, steps, set)))
  }

  graphs = Map.of(sets, set => (set, redrawn(graph, set.map(at => changes[at]))))
  var all = Set<Conflict>()
  for blocked, step in steps {
    harmless = graphs.filter(
      (set, _) => not set.any(at => changes[at].any((id, _) => needs_label(step, id)))
    )
    for absent, items in step.written.absent {
      seen_after = Map.of(harmless.keys(), set => (set, places(graphs[set], items, step.place)))
      for set, all_seen in seen_after {
        for seen in all_seen {
          by = positions.filter(
            at => seen.has_any(added[at].nodes, added[at].edges)
              or (set.has(at)
                and not seen_after[set.filter(other => other != at)].any(
                  other => other.nodes == seen.nodes and other.edges == seen.edges
                ))
          )
          is_broken = by.any(
            at => seen.has_any(steps[at].found.deleted_nodes(), steps[at].found.deleted_edges())
          )
          if not is_broken
              and not by.has(blocked)
              and set == by.filter(at => not changes[at].is_empty()) {
            all.add(Conflict { blocked, by, cause: :adds_forbidden(absent) })
          }
        }
      }
    }
  }

  all
}

fn add_random_step(edit rng: random.Rng, edit steps: List<Step>, graph: Graph, written: Written) {
  safe = safe_places(graph, written)
  place = rng.choice(safe) else return
  for found in find(graph, written.rule()) {
    if same_places([found], [place]) { steps.push(Step { written, place, found }) }
  }
}

// Expects the conflicts over `absent` to be the model's, and returns them.
fn expect_forbidding(graph: Graph, steps: [Step], reported: [Conflict]) -> List<Conflict> {
  forbidding = reported.filter(
    conflict => conflict.cause is :adds_forbidden(_) and not has_rivals(graph, steps, conflict.by)
  )
  expect Set.of(forbidding) == forbidding_conflicts(copy graph, steps)
  forbidding
}

fn Place.has_any(self, nodes: [NodeId], edges: [EdgeId]) -> Bool {
  nodes.any(id => @nodes.has(id)) or edges.any(id => @edges.has(id))
}

test "small caps, and lists that are nearly caps, forbid just what the model says" {
  var forbidden = 0
  for seed in 0..6000 {
    var rng = random.new(u64(seed))
    shape = random_shape(edit rng)
    graph = shape.random_hub(edit rng)
    written = shape.random_rule(edit rng)
    expect same_places(find(graph, written.rule()), safe_places(graph, written))
    whole = places(graph, written.keep + written.delete + written.absent[0], Place {})
    for found in find_candidates(graph, written.rule()) {
      some(:forbidden(seen)) = check(graph, found) else continue
      expect whole.any(
        place => place.nodes == found.nodes + seen.nodes and place.edges == found.edges + seen.edges
      )
      forbidden += 1
    }
  }

  expect forbidden > 500
}

test "matches that add and delete at small caps have just the conflicts that the model finds" {
  set_time_limit(120s)
  relabels = each(false, true)
  var joint = 0, by_deleters = 0, by_relabelers = 0
  for seed in 0..2000 {
    var rng = random.new(u64(seed)), steps = List<Step>()
    shape = random_shape(edit rng)
    graph = shape.random_hub(edit rng, has_spares: relabels)
    for _ in 0..8 {
      var written = shape.random_rule(edit rng)
      if relabels { written = written.relabeling_at_cap(edit rng) }
      add_random_step(edit rng, edit steps, graph, written)
    }

    matches = steps.map(step => step.found)
    reported = conflicts(graph, matches)
    forbidding = expect_forbidding(graph, steps, reported)
    if forbidding.any(conflict => blames_a_label(conflict, steps)) { by_relabelers += 1 }
    if forbidding.any(conflict => conflict.by.size > 2) { joint += 1 }
    if forbidding.any(
      conflict => conflict.by.count(at => matches[at].deleted_edges().size > 0) > 1
    ) {
      by_deleters += 1
    }

    batch = find_batch(graph, steps.map(step => step.written.rule()), limit: 12)
    expect conflicts(graph, batch).is_empty()
    var changed = copy graph
    _ = apply_batch(edit changed, matches) catch Conflict(conflict) {
      expect reported.has(conflict)
      continue
    }

    expect reported.is_empty()
  }

  if relabels { expect by_relabelers > 100 } else { expect joint > 200 and by_deleters > 100 }
}

// It blames several steps, and one of those only for a label.
fn blames_a_label(conflict: Conflict, steps: [Step]) -> Bool {
  conflict.by.size > 1 and conflict.by.any(at => steps[at].written.add.is_empty())
}

test "matches with variables and new labels have just the conflicts that the model finds" {
  set_time_limit(120s)
  var by_relabelers = 0
  for seed in 0..2500 {
    var rng = random.new(u64(seed)), steps = List<Step>()
    graph = random_graph(edit rng)
    for _ in 0..8 {
      written = if rng.below(4) == 0 {
        rule_of_kind(edit rng, :traced_varied, graph, "rule")
      } else {
        random_bit_part(edit rng)
      }

      add_random_step(edit rng, edit steps, graph, written)
    }

    reported = conflicts(graph, steps.map(step => step.found))
    forbidding = expect_forbidding(graph, steps, reported)
    if forbidding.any(conflict => blames_a_label(conflict, steps)) { by_relabelers += 1 }

    var expected = Set<Conflict>()
    for by, step in steps {
      for id, _ in label_changes(graph, step.written, step.place) {
        for blocked, other in steps {
          if blocked != by and needs_label(other, id) {
            expected.add(Conflict { blocked, by: [by], cause: :relabels_node(id) })
          }
        }
      }
    }

    expect Set.of(reported.filter(conflict => conflict.cause is :relabels_node(_))) == expected
  }

  expect by_relabelers > 100
}
