// Remembering where a rule was forbidden, until a step changes something that forbade it. That may
// be far from the step's own match, so a look around the step wouldn't find it.

import ./elements { EdgeId, NodeId, Sighting }
import ./graphs { Change }

internal type Waitlist {
  // How many more sightings it will note.
  room: Int,
  places: List<Place> = [],
  positions: Map<List<NodeId>, Size> = Map(),
  // The positions of the places that each node and edge has helped to forbid.
  held_by: Map<Holder, List<Size>> = Map(),
  woken: Heap<Waking> = Heap(),
  waking_count: Int = 0,
}

// The nodes of a match that was forbidden.
type Place { nodes: List<NodeId>, times_woken: Int = 0, is_awake: Bool = false }

type Holder = node(NodeId) | edge(EdgeId)

// The places that have been woken least often go first, and of those the earliest. So a task that
// waits for all the others isn't checked again after each of them.
type Waking { times_woken: Int, number: Int, position: Size }

Waking is Ordered

internal fn Waitlist.new(room: Int) -> Waitlist { Waitlist { room } }

internal fn Waitlist.add(edit self, nodes: List<NodeId>, seen: Sighting) {
  if @room == 0 { return }
  @room -= 1
  position = copy @positions.get_or_insert(nodes, @places.size)
  if position == @places.size { @places.push(Place { nodes }) }
  for id in seen.nodes { @held_by.get_or_insert(:node(id), []).push(position) }
  for id in seen.edges { @held_by.get_or_insert(:edge(id), []).push(position) }
}

// Wakes the places that were forbidden by something that this change deleted or relabeled.
internal fn Waitlist.follow(edit self, change: Change) {
  for id, _ in change.removed.nodes { @wake(:node(id)) }
  for id, _ in change.removed.edges { @wake(:edge(id)) }
  for relabeling in change.relabeled { @wake(:node(relabeling.node)) }
}

fn Waitlist.wake(edit self, holder: Holder) {
  for position in @held_by.swap_remove(holder) else return {
    edit place = @places[position]
    if place.is_awake { continue }
    place.is_awake = true
    place.times_woken += 1
    @waking_count += 1
    @woken.push(
      Waking { times_woken: place.times_woken, number: @waking_count, position },
      (a, b) => a < b,
    )
  }
}

// Returns the nodes of a place that's worth another look. Unless `is_last_resort`, that's only one
// that hasn't had another look before.
internal fn Waitlist.next(edit self, is_last_resort: Bool) -> List<NodeId>? {
  if (try @woken.peek()).times_woken > 1 and not is_last_resort { return none }
  waking = try @woken.pop((a, b) => a < b)
  @places[waking.position].is_awake = false
  @places[waking.position].nodes
}
