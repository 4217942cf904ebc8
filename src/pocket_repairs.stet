// Finds the changes that reconnect each pocket.
import cores
import ./access { Access }
import ./changes { Change }
import ./edits { is_made }
import ./first_circuit { might_make_circuit }
import ./join_rules { avoids_corners_and_bridges }
import ./network { Network, SegmentId, Spot }
import ./pockets { Pocket }
import ./repair_search { RepairSearch }
import ./roads { Roads, is_open, lanes_of, segment_of }
import ./trial { frees, traps_nothing, try_change }
import ./opening

// A tested change, and how many of one pocket's segments it frees.
pub data Repair { change: Change, freed_count: Int }

// Whether making the repair traps nothing, and frees as many of the pocket's segments as it says,
// which is at least one.
pub spec fn mends_pocket(network: Network, pocket: Pocket, repair: Repair) -> Bool {
  opaque
  any after: Network {
    is_made(network, repair.change, after)
      and traps_nothing(network, repair.change, after)
      and repair.freed_count
        == pocket.segments.count(id => frees(network, repair.change, after, id))
      and repair.freed_count > 0
  }
}

// Returns, for each pocket, the changes that free the most of it. If those leave some of it
// trapped, any fallbacks that free all of it take their place.
pub fn repair_pockets(
  search: RepairSearch,
  pockets: [Pocket],
  changes: [Change],
  fallbacks: [Change],
) -> List<List<Repair>> {
  claim result.size == pockets.size
  claim every index, repairs in result {
    every repair in repairs {
      (changes.has(repair.change) or fallbacks.has(repair.change))
        and avoids_corners_and_bridges(search.map(), repair.change, search.max_gap())
        and mends_pocket(search.map().network, pockets[index], repair)
    }
  }

  hopeful = shortlist(search, pockets, changes)
  var repairs = best_repairs(search, pockets, hopeful)

  unmended = List
    .filled_by(pockets.size, index => index)
    .filter(index => not frees_all(pockets[index], repairs[index]))
  left = unmended.map(index => pockets[index])
  hopeful_fallbacks = might_free_all(search, left, shortlist(search, left, fallbacks))
  retried = best_repairs(search, left, hopeful_fallbacks)
  for position, index in unmended {
    if frees_all(pockets[index], retried[position]) { repairs[index] = retried[position] }
  }

  repairs
}

fn frees_all(pocket: Pocket, repairs: [Repair]) -> Bool {
  repairs.any(repair => repair.freed_count == pocket.segments.size)
}

// Returns, for each pocket, the changes that free the most of it. Those reconnect all of it, unless
// it has a second mistake that no single change can mend as well.
fn best_repairs(search: RepairSearch, pockets: [Pocket], changes: [Change]) -> List<List<Repair>> {
  claim result.size == pockets.size
  claim every index, repairs in result {
    every repair in repairs {
      changes.has(repair.change)
        and avoids_corners_and_bridges(search.map(), repair.change, search.max_gap())
        and mends_pocket(search.map().network, pockets[index], repair)
    }
  }

  allowed = changes.filter(change => search.rules.allow(change))
  outcomes = cores.map(
    allowed,
    change => try_on_pockets(search.map().network, search.access, pockets, change),
  )
  var repairs = List.filled(pockets.size, List<Repair>())
  for outcome in outcomes {
    for (index, repair) in outcome { repairs[index].push(repair) }
  }

  repairs.map(freeing_most)
}

// Returns the index of each pocket that the change frees any of, and the repair that it makes.
fn try_on_pockets(
  network: Network,
  access: Access,
  pockets: [Pocket],
  change: Change,
) -> List<(Size, Repair)> {
  proved require access.is_right_for(network)
  claim every (index, repair) in result {
    index < pockets.size
      and repair.change == change
      and mends_pocket(network, pockets[index], repair)
  }

  trial = try_change(network, access, change) else return []
  var repairs = List<(Size, Repair)>()
  for index, pocket in pockets {
    freed_count = pocket.segments.count(segment => trial.is_freed[segment])
    if freed_count > 0 { repairs.push((index, Repair { change, freed_count })) }
  }

  repairs
}

fn freeing_most(repairs: [Repair]) -> List<Repair> {
  claim every repair in result { repairs.has(repair) }

  most = repairs.map(repair => repair.freed_count).max()
  repairs.filter(repair => repair.freed_count == most)
}

// A trial checks the whole map, so this leaves out the changes that can't free any of these
// pockets.
fn shortlist(search: RepairSearch, pockets: [Pocket], changes: [Change]) -> List<Change> {
  claim every change in result { changes.has(change) }

  if pockets.is_empty() or changes.is_empty() { return [] }
  (roads, access) = (search.roads(), search.access)
  if not access.is_main.has(true) { return might_make_circuit(roads, changes) }

  approaches = Approaches(roads, access, pockets.flat_map(pocket => pocket.segments))
  changes.filter(change => approaches.might_free(roads, change.opening(roads.network)))
}

// How each lane stands to the segments that are fine, and to some that are trapped. It's only for a
// map that has a main network.
pub type Approaches {
  can_enter: List<Bool>,
  can_leave: List<Bool>,
  follows_trap: List<Bool>,
  leads_to_trap: List<Bool>,
}

pub fn Approaches.new(roads: Roads, access: Access, segments: [SegmentId]) -> Approaches {
  // Both lanes of a fine segment count, as a repair may move the main network to the other one. On
  // a plain ring road, the two directions are separate circuits.
  is_fine = open_lanes_where(roads, segment => not access.is_trapped(segment))
  trapped = Set.of(segments)
  is_trapped = open_lanes_where(roads, segment => trapped.has(segment))
  side_turns = roads.turns.filter_edges((lane, turn) => {
    not access.is_main[lane] and not access.is_main[turn.target]
  })

  Approaches {
    can_enter: roads.turns.descendants(is_fine),
    can_leave: roads.turns.ancestors(is_fine),
    follows_trap: side_turns.descendants(is_trapped),
    leads_to_trap: side_turns.ancestors(is_trapped),
  }
}

// To free a segment, a change has to open a way that cars can get to from a segment that's fine,
// and back from. That way must also lead to the trapped segment, or on from it, without passing
// through the main network, or the segment wouldn't have needed it.
pub fn Approaches.might_free(self, roads: Roads, opening: opening.Opening) -> Bool {
  lanes_in = opening.entries.flat_map(spot => roads.lanes_to(spot))
  lanes_out = opening.exits.flat_map(spot => roads.lanes_from(spot))
  lanes_in.any(lane => @can_enter[lane])
    and lanes_out.any(lane => @can_leave[lane])
    and (lanes_in.any(lane => @follows_trap[lane]) or lanes_out.any(lane => @leads_to_trap[lane]))
}

// Leaves out the joins that can't free the whole of any of these pockets. Each of its segments
// needs a lane that cars can get to, from the join or from a segment that's fine, and get back
// from.
fn might_free_all(search: RepairSearch, pockets: [Pocket], joins: [Change]) -> List<Change> {
  claim every join in result { joins.has(join) }

  if joins.is_empty() { return [] }
  (roads, access) = (search.roads(), search.access)
  is_fine = open_lanes_where(roads, segment => not access.is_trapped(segment))
  turns_back = roads.turns.reversed()
  (can_enter, can_leave) = (roads.turns.descendants(is_fine), turns_back.descendants(is_fine))
  joins.filter(join => {
    opening = join.opening(roads.network)
    exits = opening.exits.flat_map(spot => roads.lanes_from(spot))
    entries = opening.entries.flat_map(spot => roads.lanes_to(spot))

    // allow(slow-guard): There are only as many starts as lanes at the join.
    (will_enter, will_leave) = (
      roads.turns.extend_reached(copy can_enter, exits),
      turns_back.extend_reached(copy can_leave, entries),
    )
    pockets.any(pocket => {
      pocket.segments.all(id => lanes_of(id).any(lane => will_enter[lane] and will_leave[lane]))
    })
  })
}

fn open_lanes_where(roads: Roads, is_wanted: fn(SegmentId) -> Bool) -> List<Bool> {
  List.filled_by(roads.turns.node_count, lane => {
    is_open(roads.network, lane) and is_wanted(segment_of(lane))
  })
}
