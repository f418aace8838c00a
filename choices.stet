// Choosing which slot a search fills next, and from which shelf. That decides how quick it is, and
// the order in which it finds places.

part of search

// How a slot is tied to those that are filled. The earlier cases rule out more.
type Tie = closes_gap | adjacent | apart

// A way to fill a slot, from a shelf of this size.
type Option { slot: Slot, shelf: Shelf, size: Int, tie: Tie }

// Chooses what to fill next, or returns none if the pattern is complete.
fn Search.best_choice(self, view: any View, pattern: Pattern) -> Choice? {
  claim if result is some(choice) { @is_shelf_for(pattern, choice.slot, choice.shelf) }

  options = @options(view, pattern)
  @choice_for(pattern, options[try @find_best(pattern, options)])
}

// Returns the position of the best option. That's the shortest shelf next to what has been filled,
// so a search starts at a rare label and avoids hubs. An empty shelf comes before all others, since
// it ends this branch at once.
fn Search.find_best(self, pattern: Pattern, options: [Option]) -> Size? {
  var best = try options.find_min_by(option => (option.size > 0, Int(option.tie), option.size))

  // A search can start at a rare plain label, but it only learns a variable's on the way. So it may
  // jump to one of those, however far that is from what has been filled.
  if not @variables.is_empty() {
    for at, option in options {
      wanted = label_at(pattern, option.slot)
      if wanted is some(:variable(_) | :joined(_))
          and unknown_variable(wanted, @variables) is none
          and option.size < options[best].size {
        best = at
      }
    }
  }

  best
}

fn Search.choice_for(self, pattern: Pattern, option: Option) -> Choice {
  claim result.slot == option.slot and result.shelf == option.shelf

  var fills: List<Slot> = [option.slot]
  if option.slot is :edge(at) {
    for end in [pattern.edges[at].from, pattern.edges[at].to] {
      if @nodes[end] is none { fills.push_unique(:node(end)) }
    }
  }

  binds = fills.filter_map(slot => unknown_variable(label_at(pattern, slot), @variables))
  last_tried = @unsuited_up_to.get((option.slot, option.shelf))
  Choice { slot: option.slot, shelf: option.shelf, fills, binds, last_tried }
}

fn label_at(pattern: Pattern, slot: Slot) -> read Label? {
  match slot {
    :node(at) => try pattern.nodes[at]
    :edge(at) => try pattern.edges[at].label
  }
}

// An edge's shelf has all that have the wanted label and the ends that are settled, so none is
// missed. It has no others, so a node's unrelated edges cost nothing, however many there are.
spec fn Search.is_shelf_for(self, pattern: Pattern, slot: Slot, shelf: Shelf) -> Bool {
  :edge(at) = slot else return true
  wanted = pattern.edges.get(at) else return false
  every edge: Edge {
    belongs_on(shelf, none, edge)
      == (may_ask_for(wanted.label, @variables, edge.label)
        and (@nodes[wanted.from] is none or @nodes[wanted.from] == edge.from)
        and (@nodes[wanted.to] is none or @nodes[wanted.to] == edge.to))
  }
}

fn Search.options(self, view: any View, pattern: Pattern) -> List<Option> {
  claim every option in result { @is_shelf_for(pattern, option.slot, option.shelf) }

  var options = List<Option>(), node_ties = List.filled(@nodes.size, Tie.apart)
  for at, edge in pattern.edges {
    if @edges[at] is not none { continue }
    tie: Tie = match (@nodes[edge.from], @nodes[edge.to]) {
      (some(_), some(_)) => :closes_gap
      (none, none) => :apart
      else => :adjacent
    }

    if tie == :adjacent {
      node_ties[edge.from] = tie
      node_ties[edge.to] = tie
    }

    shelf = Shelf.edges(@nodes[edge.from], edge.label?.spelled(@variables), @nodes[edge.to])
    options.push(Option { slot: :edge(at), shelf, size: view.shelf_size(shelf), tie })
  }

  for at, label in pattern.nodes {
    invariant every option in options { @is_shelf_for(pattern, option.slot, option.shelf) }

    if @nodes[at] is none {
      shelf = Shelf.nodes(label?.spelled(@variables))
      options.push(Option {
        slot: :node(at),
        shelf,
        size: view.shelf_size(shelf),
        tie: node_ties[at],
      })
    }
  }

  options
}
