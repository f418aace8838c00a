// Passing over all the places that have something in common with one that was found. Going back to
// an earlier choice isn't enough, since each edge of a hub, say, leads to that hub again.

part of search

// Some of a pattern's nodes, by their positions, and some of its variables.
internal data Aspect { nodes: List<Size>, variables: List<Text> }

// What a place has for the nodes and the variables of an aspect.
type Look { nodes: List<NodeId>, labels: List<Text> }

// Makes `next` pass over the places that agree, in any one of these aspects, with the one that it
// has just found. To bound its memory, it forgets the earlier calls once they fill its `room`.
internal fn Search.skip(edit self, aspects: [Aspect], room: Int) {
  claim every id: NodeId {
    if @has_node(id) { (old self).has_node(id) }
  }

  if @skipped.map((_, looks) => looks.size).sum() >= room { @skipped.clear() }
  for aspect in aspects {
    look = @look(aspect) else panic("the search is at a place that it found")
    @skipped.get_or_insert(aspect, Set()).add(look)
  }

  while not @choices.is_empty() {
    @clear(@choices.size - 1)
    if not @is_skipped() { return }
    @drop_choice()
  }
}

// Whether what has been filled so far only leads to places that are skipped.
fn Search.is_skipped(self) -> Bool {
  @skipped.any((aspect, looks) => @look(aspect) is some(look) and looks.has(look))
}

// Returns none if a part of the aspect is still open.
fn Search.look(self, aspect: Aspect) -> Look? {
  var look = Look { nodes: [], labels: [] }
  for at in aspect.nodes { look.nodes.push(try @nodes[at]) }
  for name in aspect.variables { look.labels.push(try @variables.get(name)) }
  look
}
