// Choosing a batch of independent matches.

part of graph_rewrite

// Returns up to `limit` safe matches that have no conflicts. Where two conflict, it prefers the
// earlier rule. It isn't always the largest such batch, but it has a match if any rule does, and it
// only falls short of the limit if it would be no larger without one. If there's a list `within`,
// it only chooses among the matches whose nodes are all on it.
pub fn find_batch(
  graph: Graph,
  rules: [Rule],
  limit: Size? = none,
  within: [NodeId]? = none,
) -> List<Match> {
  claim if limit is some(most) { result.size <= most }
  claim every found in result { found.is_of_one_of(rules) and is_present(graph, found) }
  claim every found in result { check(graph, found) is none }
  claim every found in result { found.is_within(within) }

  batch_in(graph, Scope.new(graph, within), rules, limit)
}

fn batch_in(graph: Graph, scope: Scope, rules: [Rule], limit: Size?) -> List<Match> {
  var batch = independent_matches(graph, scope, rules, enough: limit)
  if limit is some(most) { batch.truncate(most) }
  batch
}

// Returns safe matches that have no conflicts, and may stop once it has `enough`. That decides only
// when it stops, so if it returns fewer, it returns what it would have with no limit.
fn independent_matches(graph: Graph, scope: Scope, rules: [Rule], enough: Size?) -> List<Match> {
  claim every found in result { found.is_of_one_of(rules) and is_present(graph, found) }
  claim every found in result { check(graph, found) is none }
  claim every found in result { found.is_in(scope) }

  if enough == 0 { return [] }

  // No match deletes or relabels what another needs. Those that add what another forbids are
  // sifted out after each round.
  var matches = List<Match>(), taken = Uses {}
  var round = Round {}
  for rule in rules {
    var finder = Finder.new(Frozen.of(rule))
    loop {
      invariant every found in matches { check(graph, found) is none }
      invariant every found in matches { found.is_in(scope) }
      invariant every id: NodeId {
        if finder.search.has_node(id) { scope.has(id) }
      }

      found = finder.next_safe(graph, scope, pick => taken.allows(graph, rule, pick)) else break
      if taken.contested_label(found) is some(reason) {
        finder.search.skip([reason], room: round.length)
        continue
      }

      taken.add(graph, found)
      matches.push(found)
      if matches.size == round.settled + round.length {
        last = copy matches[matches.size - 1]
        matches = without_forbidding(graph, matches)
        if enough is some(count) and matches.size >= count { return matches }
        round = round.next(graph, settled: matches)

        // Billions of matches may follow that only differ in ways which had no part in this.
        if matches.last() != last {
          finder.search.skip(last.reasons_left_out(graph, matches), room: round.length)
        }
      } else if matches.size == enough and without_forbidding(graph, matches).size == enough {
        return matches
      }
    }
  }

  without_forbidding(graph, matches)
}

// A round starts with some matches that are sure to stay, and reads `length` more. It holds all of
// those at once, so its length decides how much memory choosing a batch takes.
type Round {
  settled: Size = 0,
  length: Int = read_per_settled_match,
  // How long the rounds may get while no further match stays, once that has been worked out.
  longest: Int? = none,
}

// Each round ends by looking at the settled matches again, and these keep that a small part of it.
const read_per_settled_match = 8
const read_per_long_round = 64

fn Round.next(self, graph: Graph, settled: [Match]) -> Round {
  shortest = read_per_settled_match * settled.size
  if settled.size > @settled { return Round { settled: settled.size, length: shortest } }
  longest = @longest else longest_round(graph, settled)
  Round { settled: settled.size, length: max(shortest, min(2 * @length, longest)), longest }
}

// A match may take a long search to look at again, as at a hub. Longer rounds make up for that, as
// far as they can while their memory stays in step with the graph's.
fn longest_round(graph: Graph, settled: [Match]) -> Int {
  preview = Preview.of(graph, settled) else return read_per_long_round
  effort = bans_of(settled).sum(ban => {
    var search = BlockerSearch.new(ban)
    _ = search.next(preview)
    search.effort()
  })

  read_per_long_round + min(effort, graph.node_count() + graph.edge_count())
}

// Wherever some matches would add what another forbids, leaves out the last of those involved.
// Leaving one out never makes a new conflict, so one pass is enough.
fn without_forbidding(graph: Graph, matches: [Match]) -> List<Match> {
  claim result.size <= matches.size
  claim every found in result {
    any other in matches { identical(found, other) }
  }

  var preview = Preview.of(graph, matches) else return matches
  for ban in bans_of(matches) {
    var search = BlockerSearch.new(ban)
    while not preview.is_withdrawn[ban.position] and search.next(preview) is some(by) {
      preview.withdraw(max(ban.position, by[by.size - 1]))
    }
  }

  var batch = List<Match>()
  for at, found in matches {
    if not preview.is_withdrawn[at] { batch.push(found) }
  }

  batch
}
