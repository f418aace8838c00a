// Working out which sets of matches would fill a cap, without trying every set.

import graph { Network, UnionFind }

// Something that fills a slot once its adder and its relabeler are applied, unless one of its
// deleters is too. One with neither is there from the start.
internal data Filler { adder: Size?, relabeler: Size? = none, deleters: List<Size> }

// One match may add a port's edge while another gives the port its label.
type Role = adder | relabeler

fn Filler.match_in(self, role: Role) -> Size? {
  match role {
    :adder => @adder
    :relabeler => @relabeler
  }
}

// A slot is what counts once toward a cap, such as a port with any number of edges from its switch.
// Its fillers pair each of its edges with each of its labels. The matches are numbered from 0.
internal data Tally { cap: Size, match_count: Size, slots: List<List<Filler>> }

// What has been decided about a match.
type Choice = applied | skipped | open

// Returns the set that follows `chosen` in dictionary order, of those that would fill `cap` slots
// with something from each of their matches. The first one follows the empty set.
internal fn Tally.next_set(self, take chosen: List<Size>) -> List<Size>? {
  var next: Size = if chosen.last() is some(last) { last + 1 } else { 0 }
  most = @cap + @slots.count(slot => slot.any(filler => filler.relabeler is not none))
  loop {
    if chosen.size < most and next < @match_count and @can_complete(chosen, open_from: next) {
      chosen.push(next)
      next += 1
      if @can_complete(chosen, open_from: @match_count) { return chosen }
    } else {
      next = (try chosen.pop()) + 1
    }
  }
}

// Whether the chosen matches could fill the cap, with the help of any from `open_from` on.
fn Tally.can_complete(self, chosen: [Size], open_from: Size) -> Bool {
  var choices = List.filled(open_from, Choice.skipped)
  choices.grow_to(@match_count, :open)
  for at in chosen { choices[at] = :applied }
  @can_fill(List.filled_by(@slots.size, at => at), @cap, copy choices)
    and @has_seat_for_each(chosen, choices)
}

fn Filler.is_possible(self, choices: [Choice]) -> Bool {
  not (@adder is some(at) and choices[at] == :skipped)
    and not (@relabeler is some(at) and choices[at] == :skipped)
    and @deleters.all(at => choices[at] != :applied)
}

fn Filler.is_unopposed(self, choices: [Choice]) -> Bool {
  @is_possible(choices) and @deleters.all(at => choices[at] == :skipped)
}

fn Filler.is_certain(self, choices: [Choice]) -> Bool {
  @is_unopposed(choices)
    and @open_match(:adder, choices) is none
    and @open_match(:relabeler, choices) is none
}

fn Filler.open_match(self, role: Role, choices: [Choice]) -> Size? {
  if @match_in(role) is some(at) and choices[at] == :open { at } else { none }
}

// Whether some way to decide the open matches fills `needed` of these slots.
//
// If no match deletes a filler, the first two counts settle it. Otherwise it can be as hard as set
// cover, so it only tries a match both ways once nothing is obvious and the slots can't be split.
fn Tally.can_fill(
  self,
  take slots: List<Size>,
  take needed: Int,
  take choices: List<Choice>,
) -> Bool {
  loop {
    slots.retain(at => @slots[at].any(filler => filler.is_possible(choices)))
    possible = slots.size
    if possible < needed { return false }
    unopposed = slots.count(at => @slots[at].any(filler => filler.is_unopposed(choices)))
    if unopposed >= needed { return true }

    slots.retain(at => not @slots[at].any(filler => filler.is_certain(choices)))
    needed -= possible - slots.size
    stakes = @stakes(slots, choices)
    if decide_obvious(stakes, edit choices) { continue }

    var groups = separate_groups(slots, stakes).sorted_by(group => group.size)
    if groups.size > 1 {
      slots = groups.remove(groups.size - 1)

      // allow(may-not-terminate): each call has fewer slots in doubt, or fewer open matches.
      needed -= groups.sum(group => @most_filled(group, choices))
      continue
    }

    busiest = stakes.keys().max_by(at => stakes[at].fills.size + stakes[at].threatens.size)
      else panic("a slot that's in doubt depends on an open match")
    choices[busiest] = :applied
    if @can_fill(copy slots, needed, copy choices) { return true }
    choices[busiest] = :skipped
  }
}

fn Tally.most_filled(self, slots: [Size], choices: [Choice]) -> Int {
  var most = 0
  while @can_fill(copy slots, most + 1, copy choices) { most += 1 }
  most
}

// The slots that applying an open match might fill, those that it might empty, and how many of the
// latter depend on it alone.
type Stake { fills: List<Size> = [], threatens: List<Size> = [], sure_losses: Size = 0 }

fn Tally.stakes(self, slots: [Size], choices: [Choice]) -> Map<Size, Stake> {
  var stakes = Map<Size, Stake>()
  for slot in slots {
    var involved = List<Size>(), has_adder = false
    for filler in @slots[slot] {
      if not filler.is_possible(choices) { continue }
      for role in Role.all {
        at = filler.open_match(role, choices) else continue
        stakes.get_or_insert(at, Stake {}).fills.push_unique(slot)
        has_adder = true
      }

      for at in filler.deleters {
        if choices[at] != :open { continue }
        stakes.get_or_insert(at, Stake {}).threatens.push_unique(slot)
        involved.push_unique(at)
      }
    }

    if not has_adder and involved is [only] { stakes[only].sure_losses += 1 }
  }

  stakes
}

// Applies each match that can do no harm, and skips each that can't make up for the harm that it
// does. Returns false if there are none of either.
fn decide_obvious(stakes: Map<Size, Stake>, edit choices: List<Choice>) -> Bool {
  for at, stake in stakes {
    if stake.threatens.is_empty() {
      choices[at] = :applied
    } else if stake.fills.size <= stake.sure_losses {
      choices[at] = :skipped
    }
  }

  stakes.any((at, _) => choices[at] != :open)
}

// Splits the slots so that no open match has a stake in two of the groups.
fn separate_groups(slots: [Size], stakes: Map<Size, Stake>) -> List<List<Size>> {
  var groups = UnionFind.new()
  for _, stake in stakes {
    linked = stake.fills + stake.threatens
    for slot in linked { _ = groups.union(linked[0], slot) }
  }

  slots.group_by(slot => groups.find(slot)).values()
}

// A role in a slot, which one match can take.
type Seat { slot: Size, role: Role }

// Whether each chosen match can have a seat of its own, in no more slots than the cap has. Two that
// only plug in the same port aren't to blame together, since one of them would do.
fn Tally.has_seat_for_each(self, chosen: [Size], choices: [Choice]) -> Bool {
  var pairings = List.filled(@match_count, Pairing {}), paired = 0
  for slot in 0..@slots.size {
    if paired == chosen.size { break }
    for role in Role.all {
      if @pair(Seat { slot, role }, choices, edit pairings, round: paired) { paired += 1 }
    }
  }

  paired == chosen.size and (chosen.size <= @cap or @fewest_slots(choices) <= @cap)
}

// The seat that a match has been given, and the last round in which it was asked to take another.
type Pairing { seat: Seat? = none, asked_in: Int? = none }

// Returns the applied match that could take a seat with this filler.
fn Filler.taker(self, role: Role, choices: [Choice]) -> Size? {
  at = try @match_in(role)
  if choices[at] == :applied and @is_possible(choices) { at } else { none }
}

// Gives a seat to an applied match that can take it, passing that one's seat on to another if need
// be. This is the usual search for an augmenting path in a bipartite matching.
fn Tally.pair(
  self,
  seat: Seat,
  choices: [Choice],
  edit pairings: List<Pairing>,
  round: Int,
) -> Bool {
  for filler in @slots[seat.slot] {
    at = filler.taker(seat.role, choices) else continue
    if pairings[at].asked_in == round { continue }
    pairings[at].asked_in = round

    // allow(may-not-terminate): each call has asked one more of the applied matches.
    if pairings[at].seat is some(held) and not @pair(held, choices, edit pairings, round) {
      continue
    }

    pairings[at].seat = seat
    return true
  }

  false
}

// Returns how few slots can seat all the applied matches, given that they can be seated.
//
// A slot's two seats may be paired with each other, which leaves it unused. So the largest matching
// has a pair for each applied match, and one for each slot that can be spared.
fn Tally.fewest_slots(self, choices: [Choice]) -> Int {
  var links = List<(Int, Int)>()
  for slot, fillers in @slots {
    first_seat = @match_count + 2 * slot
    links.push((first_seat, first_seat + 1))
    for role in Role.all {
      for filler in fillers {
        links.push((filler.taker(role, choices) else continue, first_seat + Int(role)))
      }
    }
  }

  network = Network.undirected(@match_count + 2 * @slots.size, links)
    else panic("each link is between two of those")
  pairs = network.maximum_matching().count(partner => partner is not none) / 2
  spared = pairs - choices.count(choice => choice == :applied)
  @slots.size - spared
}
