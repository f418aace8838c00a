// Finding the matches that would, between them, add what another one forbids.

part of graph_rewrite

// A search of a preview for the matches that would complete one list in a safe match's `absent`.
type BlockerSearch {
  found: read Match,
  pattern: read Pattern,
  cap: read Cap?,
  race: Race,
  // For a cap, the parts that have been found so far.
  parts: List<Part> = [],
}

fn BlockerSearch.new(found: Match, absent: Size) -> BlockerSearch {
  if found.rule.caps[absent] is some(cap) {
    return BlockerSearch {
      found,
      pattern: cap.one,
      cap,
      race: Race.new(found.search_around(cap.one)),
    }
  }

  pattern = found.rule.absent[absent]
  BlockerSearch { found, pattern, cap: none, race: Race.new(found.search_around(pattern)) }
}

// Returns the positions of some matches that count and would complete the list, in order. One of
// them has to stop counting before the next call.
fn BlockerSearch.next(
  edit self,
  preview: Preview,
  counts: readonly fn(Size) -> Bool,
) -> List<Size>? {
  cap = @cap else return preview.next_adders(edit @race, @found, @pattern, counts)
  @parts.retain(part => [part.adder, part.relabeler].all(other => counts(other else return true)))

  // A large batch may add far more parts than it takes, so only read on while they fall short.
  var wanted: Int = cap.count
  loop {
    while @parts.size < wanted and @read_part(preview, cap, counts) {}
    if preview.first_to_fill(cap, @parts) is some(by) { return by }
    if @parts.size < wanted { return none }
    wanted = 2 * @parts.size
  }
}

// Calls `visit` with each set of the other matches that would complete the list, perhaps more than
// once.
fn BlockerSearch.visit_all<E>(
  take self,
  preview: Preview,
  blocked: Size,
  visit: fn(List<Size>) fails E,
) fails E {
  cap = @cap else {
    while preview.next_adders(edit @race, @found, @pattern, other => other != blocked) is some(by) {
      visit(by)
    }

    return
  }

  // There may be too many to list, so a caller that stops at the first gets it straight away.
  visit(@next(preview, other => other != blocked) else return)
  while @read_part(preview, cap, other => other != blocked) {}
  for by in preview.all_to_fill(cap, @parts) { visit(by) }
}

// Returns false if there are no more.
fn BlockerSearch.read_part(
  edit self,
  preview: Preview,
  cap: Cap,
  counts: readonly fn(Size) -> Bool,
) -> Bool {
  if preview.next_adders(edit @race, @found, @pattern, counts) is none { return false }

  // Only the match that adds a node can add an edge at it, so a part has at most one adder.
  var part = found_part(@race.leader, cap)
  part.adder = preview.edge_adders.get(part.edge)
  if part.node is some(id)
      and preview.overlay.has_stand_ins(id)
      and cap.one.nodes.last() is some(some(_)) {
    version = @race.leader.found_with_stand_ins()[@found.nodes.size]
    part.needs_old_label = version == id
    part.relabeler = preview.node_adders.get(version)
  }

  @parts.push(part)
  true
}

// Returns one set of matches that would fill a cap with some of these parts.
fn Preview.first_to_fill(self, cap: Cap, parts: [Part]) -> List<Size>? {
  units = units_of(parts)
  if units.size < cap.count { return none }

  // The earliest parts will do, unless one of their adders deletes or relabels one of them.
  earliest = units[..cap.count].map(unit => unit[0])
  (nodes, edges) = (earliest.filter_map(part => part.node), earliest.map(part => part.edge))
  by = adders_of(earliest)
  labeled = earliest.filter_map(part => if part.needs_old_label { part.node } else { none })
  if not by.any(adder => @matches[adder].spoils(nodes, edges, id => labeled.has(id))) { return by }

  adders = adders_of(parts)
  (try @tally(cap, units, adders).next_set([])).map(at => adders[at])
}

// Returns every set of matches that would fill a cap with some of these parts, the smallest first.
fn Preview.all_to_fill(self, cap: Cap, parts: [Part]) -> List<List<Size>> {
  adders = adders_of(parts)
  tally = @tally(cap, units_of(parts), adders)
  var all = List<List<Size>>(), chosen = List<Size>()
  loop {
    chosen = tally.next_set(chosen) else break
    all.push(chosen.map(at => adders[at]))
  }

  all.sort_by(by => by.size)
  all
}

// Groups the parts that only count once between them.
fn units_of(parts: [Part]) -> List<List<Part>> {
  parts.group_by(part => part.node?.number else part.edge.number).values()
}

fn adders_of(parts: [Part]) -> List<Size> {
  var adders =
    (parts.filter_map(part => part.adder) + parts.filter_map(part => part.relabeler)).sorted()
  adders.dedup()
  adders
}

// The tally numbers the matches by their positions in `adders`.
fn Preview.tally(self, cap: Cap, units: [List<Part>], adders: [Size]) -> Tally {
  var spoilers = Spoilers {}
  for at, adder in adders { spoilers.add(at, @matches[adder]) }
  fillers = units.map(unit => unit.map(part => Filler {
    adder: part.adder.map(adder => adders.partition_point(other => other < adder)),
    relabeler: part.relabeler.map(adder => adders.partition_point(other => other < adder)),
    spoilers: spoilers.of_part(part),
  }))

  Tally { cap: cap.count, match_count: adders.size, units: fillers }
}

fn Spoilers.of_part(self, part: Part) -> List<Size> {
  var all = List<Size>()
  if @edge_deleters.get(part.edge) is some(positions) { all.extend(positions) }
  if part.node is some(id) and @node_deleters.get(id) is some(positions) { all.extend(positions) }
  if part.needs_old_label and part.node is some(id) and @relabelers.get(id) is some(positions) {
    all.extend(positions)
  }

  all
}
