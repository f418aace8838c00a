// Choosing independent matches, and applying them together.

part of graph_rewrite

// Returns up to `limit` safe matches that have no conflicts. Where two conflict, it prefers the
// earlier rule. It isn't always the largest such batch, but it has a match if any rule does, and it
// only falls short of the limit if it would be no larger without one. If there's a list `within`,
// it only chooses among the matches whose nodes are all on it.
pub fn find_batch(
  graph: Graph,
  rules: [Rule],
  limit: Size? = none,
  within: [NodeId]? = none,
) -> List<Match> {
  claim if limit is some(most) { result.size <= most }
  claim every found in result { found.is_of_one_of(rules) and is_present(graph, found) }
  claim every found in result { check(graph, found) is none }
  claim every found in result { found.is_within(within) }

  batch_in(graph, Scope.new(graph, within), rules, limit)
}

fn batch_in(graph: Graph, scope: Scope, rules: [Rule], limit: Size?) -> List<Match> {
  var batch = independent_matches(graph, scope, rules, enough: limit)
  if limit is some(most) { batch.truncate(most) }
  batch
}

// Returns safe matches that have no conflicts, and may stop once it has `enough`. That decides only
// when it stops, so if it returns fewer, it returns what it would have with no limit.
fn independent_matches(graph: Graph, scope: Scope, rules: [Rule], enough: Size?) -> List<Match> {
  claim every found in result { found.is_of_one_of(rules) and is_present(graph, found) }
  claim every found in result { check(graph, found) is none }
  claim every found in result { found.is_in(scope) }

  if enough == 0 { return [] }

  // No match deletes or relabels what another needs. Those that add what another forbids are
  // sifted out after each round.
  var matches = List<Match>(), nodes = Map<NodeId, Use>(), edges = Map<EdgeId, Use>()
  var round = Round {}
  for rule in rules {
    var finder = Finder.new(Frozen.of(rule))
    loop {
      invariant every found in matches { check(graph, found) is none }
      invariant every found in matches { found.is_in(scope) }
      invariant every id: NodeId {
        if finder.search.has_node(id) { scope.has(id) }
      }

      found = finder.next_safe(
        graph,
        scope,
        (at, id) => can_share(nodes.get(id), use_of_node(graph, rule, no_variables, at, id)),
        (at, id) => can_share(edges.get(id), use_of_edge(rule, at)),
        (_, _) => {},
      ) else break

      if found.contested_label(nodes) is some(reason) {
        finder.search.skip([reason], room: round.length)
        continue
      }

      add_uses(edit nodes, graph, found)
      for at, id in found.edges { edges[id] = use_of_edge(rule, at) }
      matches.push(found)
      if matches.size == round.settled + round.length {
        last = copy matches[matches.size - 1]
        matches = without_forbidding(graph, matches)
        if enough is some(count) and matches.size >= count { return matches }
        round = round.next(graph, settled: matches)

        // Billions of matches may follow that only differ in ways which had no part in this.
        if matches.last() != last {
          finder.search.skip(last.reasons_left_out(graph, matches), room: round.length)
        }
      } else if matches.size == enough and without_forbidding(graph, matches).size == enough {
        return matches
      }
    }
  }

  without_forbidding(graph, matches)
}

// A round starts with some matches that are sure to stay, and reads `length` more. It holds all of
// those at once, so its length decides how much memory choosing a batch takes.
type Round {
  settled: Size = 0,
  length: Int = read_per_settled_match,
  // How long the rounds may get while no further match stays, once that has been worked out.
  longest: Int? = none,
}

// Each round ends by looking at the settled matches again, and these keep that a small part of it.
const read_per_settled_match = 8
const read_per_long_round = 64

fn Round.next(self, graph: Graph, settled: [Match]) -> Round {
  shortest = read_per_settled_match * settled.size
  if settled.size > @settled { return Round { settled: settled.size, length: shortest } }
  longest = @longest else longest_round(graph, settled)
  Round { settled: settled.size, length: max(shortest, min(2 * @length, longest)), longest }
}

// A match may take a long search to look at again, as at a hub. Longer rounds make up for that, as
// far as they can while their memory stays in step with the graph's.
fn longest_round(graph: Graph, settled: [Match]) -> Int {
  preview = Preview.of(graph, settled) else return read_per_long_round
  var tries = 0
  for blocked, found in settled {
    for absent in 0..found.rule.absent.size {
      var search = BlockerSearch.new(found, absent)
      _ = search.next(preview, other => other != blocked)
      tries += search.race.tries_in_past_turns
    }
  }

  read_per_long_round + min(tries, graph.node_count() + graph.edge_count())
}

// Returns the aspects of a match that keep it out of a batch, each of which would do so by itself.
fn Match.reasons_left_out(self, graph: Graph, batch: [Match]) -> List<Aspect> {
  involved = @nodes_at_odds_with(graph, batch) else return []
  var reasons: List<Aspect> = [Aspect { nodes: involved, variables: @variables.keys() }]

  // A variable has no bearing if the match is still kept out once that's disguised. But if other
  // nodes are involved then, that's a further reason, and either may rule out more.
  for name in @variables.keys().reversed() {
    for at, reason in copy reasons {
      variables = reason.variables.filter(other => other != name)
      nodes = @disguised(except: variables).nodes_at_odds_with(graph, batch) else continue
      if nodes == reason.nodes {
        reasons[at].variables = variables
      } else if reasons.all(other => other.nodes != nodes) {
        reasons.push(Aspect { nodes, variables })
      }
    }
  }

  reasons
}

// Returns the match as it would be if each of its variables, apart from these, had a label that's
// found nowhere else. Unicode leaves U+FFFF for such uses. If a graph did have one of these labels,
// a batch might only skip some more matches.
fn Match.disguised(self, except: [Text]) -> Match {
  var variables = copy @variables
  for name, _ in @variables {
    if not except.has(name) { variables[name] = "\u{FFFF}{name}\u{FFFF}" }
  }

  relabelings = List.filled_by(@relabelings.size, at => Relabeling {
    ..@relabelings[at],
    new_label: @rule.new_labels[at].label.written(variables),
  })

  Match { ..self, variables, relabelings }
}

// Returns the positions of the nodes that keep a match out of a batch, or none if it would fit now.
// If the batch would complete one of its lists, they're those that the list is attached to, and
// otherwise they're those that it changes.
fn Match.nodes_at_odds_with(self, graph: Graph, batch: [Match]) -> List<Size>? {
  together = batch + [self]
  preview = try Preview.of(graph, together)
  for absent, pattern in @rule.absent {
    var search = BlockerSearch.new(self, absent)
    if search.next(preview, other => other < batch.size) is not none {
      return @matched_among(pattern.edges[@edges.size..].flat_map(edge => [edge.from, edge.to]))
    }
  }

  if without_forbidding(graph, together).size == together.size { return none }
  ends = @rule.added_edges.flat_map(edge => [edge.from, edge.to])
  @matched_among(ends + @rule.new_labels.map(new => new.node))
}

// Leaves out repeats, and the positions of further and added nodes.
fn Match.matched_among(self, positions: [Size]) -> List<Size> {
  Set.of(positions.filter(at => at < @nodes.size)).into_list()
}

// What a match does with one of its nodes or edges.
type Use =
  | kept  // Any label will do, or it's an edge.
  | label_needed
  | relabeled
  | deleted

fn use_of_edge(rule: Rule, at: Size) -> Use {
  if at < rule.kept_edge_count { :kept } else { :deleted }
}

// A new label isn't taken for a change while its variables might still spell the old one.
fn use_of_node(graph: Graph, rule: Rule, variables: Variables, at: Size, id: NodeId) -> Use {
  if at >= rule.kept_node_count { return :deleted }
  if rule.new_labels.first_where(new => new.node == at) is some(new) {
    return if new.label.might_spell(variables, graph.catalog.nodes[id]) {
      :label_needed
    } else {
      :relabeled
    }
  }

  if rule.present.nodes[at] is none { :kept } else { :label_needed }
}

// If the match would change a label that another needs, returns that node with the variables of its
// new label. Those have a bearing, since others might spell the old one.
fn Match.contested_label(self, nodes: Map<NodeId, Use>) -> Aspect? {
  at = try @relabelings.find_where(
    relabeling => relabeling.is_change() and not can_share(nodes.get(relabeling.node), :relabeled)
  )

  new = @rule.new_labels[at]
  Aspect { nodes: [new.node], variables: new.label.variable_names() }
}

// Notes what a match does with its nodes.
fn add_uses(edit nodes: Map<NodeId, Use>, graph: Graph, found: Match) {
  for at, id in found.nodes {
    edit noted = nodes.get_or_insert(id, :kept)
    if noted == :kept {
      noted = use_of_node(graph, found.rule, found.variables, at, id)
    }
  }
}

table can_share(earlier: Use?, wanted: Use) -> Bool {
  none                | _             => true
  some(:deleted)      | _             => false
  _                   | :deleted      => false
  some(:kept)         | _             => true
  _                   | :kept         => true
  some(:label_needed) | :label_needed => true
  _                   | _             => false
}

// Wherever some matches would add what another forbids, leaves out the last of those involved.
// Leaving one out never makes a new conflict, so one pass is enough.
fn without_forbidding(graph: Graph, matches: [Match]) -> List<Match> {
  claim result.size <= matches.size
  claim every found in result {
    any other in matches { identical(found, other) }
  }

  var preview = Preview.of(graph, matches) else return matches
  var stays = List.filled(matches.size, true), batch = List<Match>()
  for blocked, found in matches {
    for absent in 0..found.rule.absent.size {
      var search = BlockerSearch.new(found, absent)
      while stays[blocked] {
        by = search.next(preview, other => other != blocked and stays[other]) else break
        last = max(blocked, by[by.size - 1])
        stays[last] = false
        preview.withdraw(last)
      }
    }
  }

  for at, found in matches {
    if stays[at] { batch.push(found) }
  }

  batch
}

// Applies all of the matches, or none of them if one is unsafe or there's a conflict among them.
// The records are in the order of the matches.
pub fn apply_batch(edit graph: Graph, matches: [Match]) -> List<Record> fails RefusedAt | Conflict {
  claim if fails { identical(graph, old graph) } else { result.size == matches.size }
  claim if succeeds { changed_only_as_matches_say(graph, old graph, matches) }
  claim if succeeds {
    is_history(result, old graph, graph) and are_records_of(result, matches)
  }

  claim if succeeds { gained_only_what_is_added(graph, old graph, result) }
  claim if succeeds { leaves_the_rest_alone(result, old graph, graph) } by {
    history_leaves_the_rest_alone(result, old graph, graph)
  }

  require_each_safe(graph, matches)
  each_conflict(graph, matches, conflict => fail conflict)
  apply_independent(edit graph, matches)
}

// The matches have to be safe, and have no conflicts.
fn apply_independent(edit graph: Graph, matches: [Match]) -> List<Record> {
  proved require every found in matches { is_present(graph, found) }
  claim gained_only_what_is_added(graph, old graph, result)
  claim result.size == matches.size and changed_only_as_matches_say(graph, old graph, matches)
  claim is_history(result, old graph, graph) and are_records_of(result, matches)

  var records = List<Record>()
  for at, found in matches {
    invariant records.size == at and changed_only_as_matches_say(graph, old graph, matches[..at])

    // What's added next is fresh to the old graph too.
    invariant graph.counters.next_node >= (old graph).counters.next_node
    invariant graph.counters.next_edge >= (old graph).counters.next_edge

    // The records so far are those of the matches so far, and account for all that has happened.
    invariant is_history(records, old graph, graph) and are_records_of(records, matches[..at])

    // No match has deleted what an earlier one added.
    invariant gained_only_what_is_added(graph, old graph, records)

    record = apply(edit graph, found) catch refusal {
      panic("a match in a batch with no conflicts was refused: {refusal}")
    }

    proof history_grows(records, old graph, record)
    proof additions_stay(records, old graph, record)
    records.push(record)
  }

  records
}

spec fn are_records_of(records: [Record], matches: [Match]) -> Bool {
  records.size == matches.size
    and every at, record in records { identical(record.found, matches[at]) }
}

// Each of the earlier graph's nodes and edges is gone if a match deletes it, has its new label if a
// match changes that, and is otherwise as it was. That doesn't depend on the order of the matches.
spec fn changed_only_as_matches_say(graph: Graph, earlier: Graph, matches: [Match]) -> Bool {
  (every id, label in earlier.catalog.nodes {
    if any found in matches { found.deleted_nodes().has(id) } {
      graph.label(id) is none
    } else if any found in matches { found.changes_label_of(id) } {
      every found in matches {
        every relabeling in found.relabelings {
          if relabeling.node == id and relabeling.is_change() {
            graph.label(id) == relabeling.new_label
          }
        }
      }
    } else {
      graph.label(id) == label
    }
  })
    and every id, edge in earlier.catalog.edges {
      graph.edge(id)
        == if any found in matches { found.deleted_edges().has(id) } { none } else { some(edge) }
    }
}

// All that the records added is in the graph under fresh identifiers, and nothing else is new. What
// a record adds depends only on its match, apart from those identifiers, so neither does this
// depend on the order of the matches.
spec fn gained_only_what_is_added(graph: Graph, earlier: Graph, records: [Record]) -> Bool {
  (every record in records {
    graph.holds(record.added())
      and record.change.before.next_node >= earlier.counters.next_node
      and record.change.before.next_edge >= earlier.counters.next_edge
  })
    and (every id, _ in graph.catalog.nodes {
      earlier.catalog.nodes.has(id) or any record in records { record.added().nodes.has(id) }
    })
    and every id, _ in graph.catalog.edges {
      earlier.catalog.edges.has(id) or any record in records { record.added().edges.has(id) }
    }
}

// A match that was present before the batch can't delete anything that the batch has added.
proof fn additions_stay(records: [Record], earlier: Graph, next: Record) {
  require gained_only_what_is_added(next.before, earlier, records), is_present(earlier, next.found)
  require next.change.before.next_node >= earlier.counters.next_node
  require next.change.before.next_edge >= earlier.counters.next_edge
  claim gained_only_what_is_added(next.after, earlier, records + [next])

  prove every id, _ in next.deleted().nodes { id.number < earlier.counters.next_node }
  prove every id, _ in next.deleted().edges { id.number < earlier.counters.next_edge }
  prove every change in next.relabeled() { change.node.number < earlier.counters.next_node }
  prove every record in records { next.after.holds(record.added()) }
}

// Reverses the records of a batch or a run, from last to first, or changes nothing if one of them
// is refused. To be able to do that, it works on a copy of the graph.
pub fn undo_all(edit graph: Graph, records: [Record]) fails RefusedAt {
  claim if fails { identical(graph, old graph) }

  // What the records changed is as it was before them, and any other change stays.
  claim if succeeds {
    every id: NodeId { graph.label(id) == label_before(records, old graph, id) }
  }

  claim if succeeds {
    every id: EdgeId { graph.edge(id) == edge_before(records, old graph, id) }
  }

  // The latest applications are never refused, and even their identifiers are given back.
  claim if are_latest(records, old graph) { succeeds and is_just_like(graph, records[0].before) }
  claim if records.is_empty() { succeeds and identical(graph, old graph) }

  // No record is foreign, and none is undone twice.
  claim if succeeds {
    every record in records { (old graph).has_made(record.change) }
  }

  claim graph.remembers_history_of(old graph)
  claim if succeeds {
    every record in records {
      graph.has_undone(record.change.number) and not (old graph).has_undone(record.change.number)
    }
  }

  // Nothing else comes to count as undone.
  claim every number: Size {
    if graph.has_undone(number) and not (old graph).has_undone(number) {
      any record in records { record.change.number == number }
    }
  }

  var trial = copy graph
  for position, record in reverse records {
    invariant every id: NodeId {
      trial.label(id) == label_before(records[position..], graph, id)
    }

    // The same goes for the edges.
    invariant every id: EdgeId {
      trial.edge(id) == edge_before(records[position..], graph, id)
    }

    invariant if position == records.size { identical(trial, graph) }
    invariant if are_latest(records, graph) and position < records.size {
      is_just_like(trial, records[position].before)
    }

    invariant if are_latest(records, graph) {
      every at in 0..position { is_in_force(records[at], trial) }
    }

    invariant trial.remembers_history_of(graph) and trial.history.size == graph.history.size
    invariant every done in records[position..] { graph.has_made(done.change) }
    invariant every done in records[position..] {
      trial.has_undone(done.change.number) and not graph.has_undone(done.change.number)
    }

    prove if are_latest(records, graph) {
      is_in_force(record, trial) and is_just_like(trial, record.after)
    }

    undo(edit trial, record) catch refusal { fail RefusedAt { position, refusal } }
  }

  graph = trial
}
