// Choosing a batch of independent matches. This reads matches that don't delete or relabel what
// another needs, a round at a time, and sifts out those that add what another forbids.

part of graph_rewrite

// Returns up to `limit` safe matches that have no conflicts. Where two conflict, it prefers the
// earlier rule. It isn't always the largest such batch, but it has a match if any rule does, and it
// only falls short of the limit if it would be no larger without one. If there's a list `within`,
// it only chooses among the matches whose nodes are all on it.
pub fn find_batch(
  graph: Graph,
  rules: [Rule],
  limit: Size? = none,
  within: [NodeId]? = none,
) -> List<Match> {
  claim if limit is some(most) { result.size <= most }
  claim every found in result { found.is_of_one_of(rules) and is_present(graph, found) }
  claim every found in result { check(graph, found) is none }
  claim every found in result { found.is_within(within) }

  batch_in(graph, Scope.new(graph, within), rules, limit)
}

fn batch_in(graph: Graph, scope: Scope, rules: [Rule], limit: Size?) -> List<Match> {
  var batch = independent_matches(graph, scope, rules, enough: limit)
  if limit is some(most) { batch.truncate(most) }
  batch
}

// Returns safe matches that have no conflicts, and may stop once it has `enough`. That decides only
// when it stops, so if it returns fewer, it returns what it would have with no limit.
fn independent_matches(graph: Graph, scope: Scope, rules: [Rule], enough: Size?) -> List<Match> {
  claim every found in result { found.is_of_one_of(rules) and is_present(graph, found) }
  claim every found in result { check(graph, found) is none }
  claim every found in result { found.is_in(scope) }

  if enough == 0 { return [] }

  var supply = Supply.new(rules) else return []
  var matches = List<Match>(), round = Round {}
  loop {
    invariant every found in matches { found.is_of_one_of(rules) and is_present(graph, found) }
    invariant every found in matches { check(graph, found) is none }
    invariant every found in matches { found.is_in(scope) }
    invariant supply.is_in(scope) and identical(supply.rules, rules)

    wanted = round.next_sifting(have: matches.size, enough: enough)
    while matches.size < wanted and supply.next(graph, scope, room: round.length) is some(found) {
      matches.push(found)
    }

    sifted = without_forbidding(graph, matches)
    has_run_out = matches.size < wanted
    if has_run_out or (enough is some(count) and sifted.size >= count) { return sifted }
    if matches.size < round.end() { continue }

    last = matches.remove(matches.size - 1)
    matches = sifted
    round = round.next(graph, settled: matches)

    // If the last match was left out, billions may follow that would be left out just as it was.
    if matches.last() != last {
      supply.skip(last.aspects_keeping_it_out(graph, matches), room: round.length)
    }
  }
}

// The safe matches of each rule in turn, none of which deletes or relabels what another needs.
type Supply { rules: [Rule], turn: Size = 0, finder: Finder, taken: Uses = Uses {} }
  claim any rule in @rules { identical(@finder.rule.value, rule) }

spec fn Supply.is_in(self, scope: Scope) -> Bool {
  every id: NodeId {
    if @finder.search.has_node(id) { scope.has(id) }
  }
}

// Returns none if there are no rules.
fn Supply.new(rules: [Rule]) -> Supply? {
  Supply { rules, finder: Finder.new(Frozen.of(try rules.first())) }
}

// It may skip some matches on the way, and has this much `room` to remember those.
fn Supply.next(edit self, graph: Graph, scope: Scope, room: Int) -> Match? {
  proved require @is_in(scope)
  claim @is_in(scope) and identical(@rules, old @rules)
  claim if result is some(found) { found.is_of_one_of(@rules) and found.is_in(scope) }
  claim if result is some(found) { is_present(graph, found) }
  claim if result is some(found) { check(graph, found) is none }

  loop {
    rule = @rules[@turn]
    found = @finder.next_safe(graph, scope, pick => @taken.allows(graph, rule, pick)) else {
      @finder = Finder.new(Frozen.of(try @rules.get(@turn + 1)))
      @turn += 1
      continue
    }

    if @taken.contested_label(found) is some(aspect) {
      @skip([aspect], room)
    } else {
      @taken.add(graph, found)
      return found
    }
  }
}

// Passes over the rule's matches that agree with its latest one in any of these aspects.
fn Supply.skip(edit self, aspects: [Aspect], room: Int) { @finder.search.skip(aspects, room) }

// Wherever some matches would add what another forbids, leaves out the last of those involved.
// Leaving one out never makes a new conflict, so one pass is enough.
fn without_forbidding(graph: Graph, matches: [Match]) -> List<Match> {
  claim result.size <= matches.size
  claim every found in result {
    any other in matches { identical(found, other) }
  }

  var preview = Preview.of(graph, matches) else return matches
  for ban in bans_of(matches) {
    var search = BlockerSearch.new(ban)
    while not preview.is_withdrawn[ban.position] and search.next(preview) is some(by) {
      preview.withdraw(max(ban.position, by[by.size - 1]))
    }
  }

  var batch = List<Match>()
  for at, found in matches {
    if not preview.is_withdrawn[at] { batch.push(found) }
  }

  batch
}
