// Working out which sets of matches would fill a cap, without trying every set.

import graph { Network, UnionFind }

// Something that fills a unit once its adder and its relabeler are applied, unless one of its
// spoilers is too. One with neither is there from the start.
internal data Filler { adder: Size?, relabeler: Size? = none, spoilers: List<Size> }

// One match may add a port's edge while another gives the port its label.
type Role = adder | relabeler

fn Filler.match_in(self, role: Role) -> Size? {
  match role {
    :adder => @adder
    :relabeler => @relabeler
  }
}

// A unit is what counts once toward a cap, such as a port with any number of edges from its switch.
// Its fillers pair each of its edges with each of its labels. The matches are numbered from 0.
internal data Tally { cap: Size, match_count: Size, units: List<List<Filler>> }

// What has been decided about a match.
type Decision = applied | skipped | open

// Returns the set that follows `chosen` in dictionary order, of those that would fill `cap` units
// with something from each of their matches. The first one follows the empty set.
internal fn Tally.next_set(self, take chosen: List<Size>) -> List<Size>? {
  var next: Size = if chosen.last() is some(last) { last + 1 } else { 0 }
  most = @cap + @units.count(unit => unit.any(filler => filler.relabeler is not none))
  loop {
    if chosen.size < most and next < @match_count and @can_complete(chosen, open_from: next) {
      chosen.push(next)
      next += 1
      if @can_complete(chosen, open_from: @match_count) { return chosen }
    } else {
      next = (try chosen.pop()) + 1
    }
  }
}

// Whether the chosen matches could fill the cap, with the help of any from `open_from` on.
fn Tally.can_complete(self, chosen: [Size], open_from: Size) -> Bool {
  var decisions = List.filled(open_from, Decision.skipped)
  decisions.grow_to(@match_count, :open)
  for at in chosen { decisions[at] = :applied }
  @can_fill(List.filled_by(@units.size, at => at), @cap, copy decisions)
    and @has_seat_for_each(chosen, decisions)
}

fn Filler.is_possible(self, decisions: [Decision]) -> Bool {
  not (@adder is some(at) and decisions[at] == :skipped)
    and not (@relabeler is some(at) and decisions[at] == :skipped)
    and @spoilers.all(at => decisions[at] != :applied)
}

fn Filler.is_unopposed(self, decisions: [Decision]) -> Bool {
  @is_possible(decisions) and @spoilers.all(at => decisions[at] == :skipped)
}

fn Filler.is_certain(self, decisions: [Decision]) -> Bool {
  @is_unopposed(decisions)
    and @open_match(:adder, decisions) is none
    and @open_match(:relabeler, decisions) is none
}

fn Filler.open_match(self, role: Role, decisions: [Decision]) -> Size? {
  if @match_in(role) is some(at) and decisions[at] == :open { at } else { none }
}

// Whether some way to decide the open matches fills `needed` of these units.
//
// If no match spoils a filler, the first two counts settle it. Otherwise it can be as hard as set
// cover, so it only tries a match both ways once nothing is obvious and the units can't be split.
fn Tally.can_fill(
  self,
  take units: List<Size>,
  take needed: Int,
  take decisions: List<Decision>,
) -> Bool {
  loop {
    units.retain(at => @units[at].any(filler => filler.is_possible(decisions)))
    possible = units.size
    if possible < needed { return false }
    unopposed = units.count(at => @units[at].any(filler => filler.is_unopposed(decisions)))
    if unopposed >= needed { return true }

    units.retain(at => not @units[at].any(filler => filler.is_certain(decisions)))
    needed -= possible - units.size
    stakes = @stakes(units, decisions)
    if decide_obvious(stakes, edit decisions) { continue }

    var groups = separate_groups(units, stakes).sorted_by(group => group.size)
    if groups.size > 1 {
      units = groups.remove(groups.size - 1)

      // allow(may-not-terminate): each call has fewer units in doubt, or fewer open matches.
      needed -= groups.sum(group => @most_filled(group, decisions))
      continue
    }

    busiest = stakes.keys().max_by(at => stakes[at].fills.size + stakes[at].threatens.size)
      else panic("a unit that's in doubt depends on an open match")
    decisions[busiest] = :applied
    if @can_fill(copy units, needed, copy decisions) { return true }
    decisions[busiest] = :skipped
  }
}

fn Tally.most_filled(self, units: [Size], decisions: [Decision]) -> Int {
  var most = 0
  while @can_fill(copy units, most + 1, copy decisions) { most += 1 }
  most
}

// The units that applying an open match might fill, those that it might empty, and how many of the
// latter depend on it alone.
type Stake { fills: List<Size> = [], threatens: List<Size> = [], sure_losses: Size = 0 }

fn Tally.stakes(self, units: [Size], decisions: [Decision]) -> Map<Size, Stake> {
  var stakes = Map<Size, Stake>()
  for unit in units {
    var involved = List<Size>(), has_adder = false
    for filler in @units[unit] {
      if not filler.is_possible(decisions) { continue }
      for role in Role.all {
        at = filler.open_match(role, decisions) else continue
        stakes.get_or_insert(at, Stake {}).fills.push_unique(unit)
        has_adder = true
      }

      for at in filler.spoilers {
        if decisions[at] != :open { continue }
        stakes.get_or_insert(at, Stake {}).threatens.push_unique(unit)
        involved.push_unique(at)
      }
    }

    if not has_adder and involved is [only] { stakes[only].sure_losses += 1 }
  }

  stakes
}

// Applies each match that can do no harm, and skips each that can't make up for the harm that it
// does. Returns false if there are none of either.
fn decide_obvious(stakes: Map<Size, Stake>, edit decisions: List<Decision>) -> Bool {
  for at, stake in stakes {
    if stake.threatens.is_empty() {
      decisions[at] = :applied
    } else if stake.fills.size <= stake.sure_losses {
      decisions[at] = :skipped
    }
  }

  stakes.any((at, _) => decisions[at] != :open)
}

// Splits the units so that no open match has a stake in two of the groups.
fn separate_groups(units: [Size], stakes: Map<Size, Stake>) -> List<List<Size>> {
  var groups = UnionFind.new()
  for _, stake in stakes {
    linked = stake.fills + stake.threatens
    for unit in linked { _ = groups.union(linked[0], unit) }
  }

  units.group_by(unit => groups.find(unit)).values()
}

// A role in a unit, which one match can take.
type Seat { unit: Size, role: Role }

// Whether each chosen match can have a seat of its own, in no more units than the cap has. Two that
// only plug in the same port aren't to blame together, since one of them would do.
fn Tally.has_seat_for_each(self, chosen: [Size], decisions: [Decision]) -> Bool {
  var pairings = List.filled(@match_count, Pairing {}), paired = 0
  for unit in 0..@units.size {
    if paired == chosen.size { break }
    for role in Role.all {
      if @pair(Seat { unit, role }, decisions, edit pairings, round: paired) { paired += 1 }
    }
  }

  paired == chosen.size and (chosen.size <= @cap or @fewest_units(decisions) <= @cap)
}

// The seat that a match has been given, and the last round in which it was asked to take another.
type Pairing { seat: Seat? = none, asked_in: Int? = none }

// Returns the applied match that could take a seat with this filler.
fn Filler.taker(self, role: Role, decisions: [Decision]) -> Size? {
  at = try @match_in(role)
  if decisions[at] == :applied and @is_possible(decisions) { at } else { none }
}

// Gives a seat to an applied match that can take it, passing that one's seat on to another if need
// be. This is the usual search for an augmenting path in a bipartite matching.
fn Tally.pair(
  self,
  seat: Seat,
  decisions: [Decision],
  edit pairings: List<Pairing>,
  round: Int,
) -> Bool {
  for filler in @units[seat.unit] {
    at = filler.taker(seat.role, decisions) else continue
    if pairings[at].asked_in == round { continue }
    pairings[at].asked_in = round

    // allow(may-not-terminate): each call has asked one more of the applied matches.
    if pairings[at].seat is some(held) and not @pair(held, decisions, edit pairings, round) {
      continue
    }

    pairings[at].seat = seat
    return true
  }

  false
}

// Returns how few units can seat all the applied matches, given that they can be seated.
//
// A unit's two seats may be paired with each other, which leaves it unused. So the largest matching
// has a pair for each applied match, and one for each unit that can be spared.
fn Tally.fewest_units(self, decisions: [Decision]) -> Int {
  var links = List<(Int, Int)>()
  for unit, fillers in @units {
    first_seat = @match_count + 2 * unit
    links.push((first_seat, first_seat + 1))
    for role in Role.all {
      for filler in fillers {
        links.push((filler.taker(role, decisions) else continue, first_seat + Int(role)))
      }
    }
  }

  network = Network.undirected(@match_count + 2 * @units.size, links)
    else panic("each link is between two of those")
  pairs = network.maximum_matching().count(partner => partner is not none) / 2
  spared = pairs - decisions.count(decision => decision == :applied)
  @units.size - spared
}
