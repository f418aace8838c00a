// Finding a match's blockers where its list in `absent` is a cap. This finds the cap's parts in a
// preview one at a time, and a tally says which sets of matches would bring about enough of them.

part of graph_rewrite

type CapSearch {
  cap: read Cap,
  // The search for a single part, and what it has found so far.
  one: PatternSearch,
  parts: List<Part> = [],
}

// A part that was found in a preview, with what it takes for it to be there.
type Part {
  node: NodeId?,
  edge: EdgeId,
  // The position of the match that would add it, if it isn't in the graph yet. Only the match that
  // adds a node can add an edge at it, so there's at most one.
  adder: Size?,
  // The position of the match that would give its node the label, if the node has another now.
  relabeler: Size? = none,
  // Whether it relies on a label that a match would change.
  needs_old_label: Bool = false,
}

fn CapSearch.new(ban: Ban, cap: Cap) -> CapSearch {
  CapSearch { cap, one: PatternSearch.new(ban, cap.one) }
}

fn CapSearch.effort(self) -> Size { @one.effort() }

fn CapSearch.next(edit self, preview: Preview) -> List<Size>? {
  @parts.retain(part => not part.is_withdrawn_from(preview))

  // A large batch may add far more parts than it takes, so only read on while they fall short.
  var wanted: Int = @cap.count
  loop {
    while @parts.size < wanted and @read_part(preview) {}
    if @first_to_fill(preview) is some(by) { return by }
    if @parts.size < wanted { return none }
    wanted = 2 * @parts.size
  }
}

fn Part.is_withdrawn_from(self, preview: Preview) -> Bool {
  [@adder, @relabeler].any(needed => needed is some(position) and preview.is_withdrawn[position])
}

fn CapSearch.visit_all<E>(edit self, preview: Preview, visit: fn(List<Size>) fails E) fails E {
  // There may be too many to list, so a caller that stops at the first gets it straight away.
  visit(@next(preview) else return)
  while @read_part(preview) {}
  for by in @all_to_fill(preview) { visit(by) }
}

// Returns false if there are no more.
fn CapSearch.read_part(edit self, preview: Preview) -> Bool {
  place = @one.next_place(preview) else return false
  node = if @cap.has_further_node { place.nodes.last() } else { none }
  edge = place.edges[place.edges.size - 1]
  var part = Part { node, edge, adder: preview.edge_adders.get(edge) }
  if node is some(id)
      and preview.overlay.has_stand_ins(id)
      and @cap.one.nodes.last() is some(some(_)) {
    holder = place.holders[place.holders.size - 1]
    part.needs_old_label = holder == id
    part.relabeler = preview.node_adders.get(holder)
  }

  @parts.push(part)
  true
}

// Returns one set of matches that would fill the cap with some of the parts so far.
fn CapSearch.first_to_fill(self, preview: Preview) -> List<Size>? {
  units = units_of(@parts)
  if units.size < @cap.count { return none }

  // The earliest parts will do, unless one of their adders deletes or relabels one of them.
  earliest = units[..@cap.count].map(unit => unit[0])
  (nodes, edges) = (earliest.filter_map(part => part.node), earliest.map(part => part.edge))
  by = adders_of(earliest)
  labeled = earliest.filter_map(part => if part.needs_old_label { part.node } else { none })
  if not by.any(adder => preview.matches[adder].spoils(nodes, edges, id => labeled.has(id))) {
    return by
  }

  adders = adders_of(@parts)
  (try @tally(preview, units, adders).next_set([])).map(at => adders[at])
}

// Returns every set of matches that would do so, the smallest first.
fn CapSearch.all_to_fill(self, preview: Preview) -> List<List<Size>> {
  adders = adders_of(@parts)
  tally = @tally(preview, units_of(@parts), adders)
  var all = List<List<Size>>(), chosen = List<Size>()
  loop {
    chosen = tally.next_set(chosen) else break
    all.push(chosen.map(at => adders[at]))
  }

  all.sort_by(by => by.size)
  all
}

// Groups the parts that only count once between them, which are those with the same further node.
fn units_of(parts: [Part]) -> List<List<Part>> {
  parts.group_by(part => part.node?.number else part.edge.number).values()
}

fn adders_of(parts: [Part]) -> List<Size> {
  var adders =
    (parts.filter_map(part => part.adder) + parts.filter_map(part => part.relabeler)).sorted()
  adders.dedup()
  adders
}

// The tally numbers the matches by their positions in `adders`.
fn CapSearch.tally(self, preview: Preview, units: [List<Part>], adders: [Size]) -> Tally {
  var spoilers = Spoilers {}
  for at, adder in adders { spoilers.add(at, preview.matches[adder]) }
  fillers = units.map(unit => unit.map(part => Filler {
    adder: part.adder.map(adder => adders.partition_point(other => other < adder)),
    relabeler: part.relabeler.map(adder => adders.partition_point(other => other < adder)),
    spoilers: spoilers.of_part(part),
  }))

  Tally { cap: @cap.count, match_count: adders.size, units: fillers }
}

fn Spoilers.of_part(self, part: Part) -> List<Size> {
  var all = List<Size>()
  if @edge_deleters.get(part.edge) is some(positions) { all.extend(positions) }
  if part.node is some(id) and @node_deleters.get(id) is some(positions) { all.extend(positions) }
  if part.needs_old_label and part.node is some(id) and @relabelers.get(id) is some(positions) {
    all.extend(positions)
  }

  all
}
