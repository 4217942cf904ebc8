// Finds the changes that reconnect each pocket.
import cores
import ./access { Access }
import ./approaches { Approaches, might_free_all }
import ./changes { Change }
import ./edits { is_made }
import ./first_circuit { might_make_circuit }
import ./join_rules { avoids_corners_and_bridges }
import ./network { Network }
import ./pockets { Pocket }
import ./repair_search { RepairSearch }
import ./trial { frees, traps_nothing, try_change }

// A tested change, and how many of one pocket's segments it frees.
pub data Repair { change: Change, freed_count: Int }

// Whether making the repair traps nothing, and frees as many of the pocket's segments as it says,
// which is at least one.
pub spec fn mends_pocket(network: Network, pocket: Pocket, repair: Repair) -> Bool {
  opaque
  any after: Network {
    is_made(network, repair.change, after)
      and traps_nothing(network, repair.change, after)
      and repair.freed_count
        == pocket.segments.count(id => frees(network, repair.change, after, id))
      and repair.freed_count > 0
  }
}

// Returns, for each pocket, the changes that free the most of it. If those leave some of it
// trapped, any fallbacks that free all of it take their place.
pub fn repair_pockets(
  search: RepairSearch,
  pockets: [Pocket],
  changes: [Change],
  fallbacks: [Change],
) -> List<List<Repair>> {
  claim result.size == pockets.size
  claim every index, repairs in result {
    every repair in repairs {
      (changes.has(repair.change) or fallbacks.has(repair.change))
        and avoids_corners_and_bridges(search.map(), repair.change, search.max_gap())
        and mends_pocket(search.map().network, pockets[index], repair)
    }
  }

  hopeful = shortlist(search, pockets, changes)
  var repairs = best_repairs(search, pockets, hopeful)

  unmended = List
    .filled_by(pockets.size, index => index)
    .filter(index => not frees_all(pockets[index], repairs[index]))
  left = unmended.map(index => pockets[index])
  hopeful_fallbacks =
    might_free_all(search.roads(), search.access, left, shortlist(search, left, fallbacks))
  retried = best_repairs(search, left, hopeful_fallbacks)
  for position, index in unmended {
    if frees_all(pockets[index], retried[position]) { repairs[index] = retried[position] }
  }

  repairs
}

fn frees_all(pocket: Pocket, repairs: [Repair]) -> Bool {
  repairs.any(repair => repair.freed_count == pocket.segments.size)
}

// Returns, for each pocket, the changes that free the most of it. Those reconnect all of it, unless
// it has a second mistake that no single change can mend as well.
fn best_repairs(search: RepairSearch, pockets: [Pocket], changes: [Change]) -> List<List<Repair>> {
  claim result.size == pockets.size
  claim every index, repairs in result {
    every repair in repairs {
      changes.has(repair.change)
        and avoids_corners_and_bridges(search.map(), repair.change, search.max_gap())
        and mends_pocket(search.map().network, pockets[index], repair)
    }
  }

  allowed = changes.filter(change => search.rules.allow(change))
  outcomes = cores.map(
    allowed,
    change => try_on_pockets(search.map().network, search.access, pockets, change),
  )
  var repairs = List.filled(pockets.size, List<Repair>())
  for outcome in outcomes {
    for (index, repair) in outcome { repairs[index].push(repair) }
  }

  repairs.map(freeing_most)
}

// Returns the index of each pocket that the change frees any of, and the repair that it makes.
fn try_on_pockets(
  network: Network,
  access: Access,
  pockets: [Pocket],
  change: Change,
) -> List<(Size, Repair)> {
  proved require access.is_right_for(network)
  claim every (index, repair) in result {
    index < pockets.size
      and repair.change == change
      and mends_pocket(network, pockets[index], repair)
  }

  trial = try_change(network, access, change) else return []
  var repairs = List<(Size, Repair)>()
  for index, pocket in pockets {
    freed_count = pocket.segments.count(segment => trial.is_freed[segment])
    if freed_count > 0 { repairs.push((index, Repair { change, freed_count })) }
  }

  repairs
}

fn freeing_most(repairs: [Repair]) -> List<Repair> {
  claim every repair in result { repairs.has(repair) }

  most = repairs.map(repair => repair.freed_count).max()
  repairs.filter(repair => repair.freed_count == most)
}

// A trial checks the whole map, so this leaves out the changes that can't free any of these
// pockets.
fn shortlist(search: RepairSearch, pockets: [Pocket], changes: [Change]) -> List<Change> {
  claim every change in result { changes.has(change) }

  if pockets.is_empty() or changes.is_empty() { return [] }
  (roads, access) = (search.roads(), search.access)
  if not access.is_main.has(true) { return might_make_circuit(roads, changes) }

  approaches = Approaches(roads, access, pockets.flat_map(pocket => pocket.segments))
  changes.filter(change => approaches.might_free(roads, change.opening(roads.network)))
}
