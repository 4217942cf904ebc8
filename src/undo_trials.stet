// Finds the undos that mend each new finding, by making each one and checking the whole map afresh.
import cores
import ./access { Access, is_outside }
import ./circuits { find_main, is_trapped_in }
import ./comparison { Comparison }
import ./findings { Findings }
import ./network { Network, Place }
import ./new_pockets { NewPocket }
import ./roads { Roads }
import ./routes { Drives, Router, has_drive_within }
import ./street_map { StreetMap }
import ./undo_shortlist { Candidate, shortlist }
import ./undos { History, Undo }

// One list for each new pocket, and one for each new detour.
pub data Undos { pockets: List<List<Undo>>, detours: List<List<Undo>> }

// The indexes of a new detour's pickup points, and the longest drives that would mend it.
data Goal { from: Size, to: Size, allowed: Drives }

// The positions, among the new pockets and the new detours, of those that one undo mends.
data Mended { undo: Undo, pockets: List<Size> = [], detours: List<Size> = [] }

// Whether every segment that was fine still is.
spec fn keeps_fine(before: Network, after: Network) -> Bool {
  opaque
  every id in 0..before.segments.size { is_trapped_in(before, id) or not is_trapped_in(after, id) }
}

// Whether all that's newly trapped in the pocket is fine afterward.
spec fn frees_new(after: StreetMap, new: NewPocket) -> Bool {
  opaque
  (every id in new.segments { not is_trapped_in(after.network, id) })
    and every index in new.pickups {
      after.pickups.get(index) is some(pickup)
        and not is_trapped_in(after.network, pickup.place.segment)
    }
}

// Whether the points are no longer nearby, or a car can drive each way within what's allowed.
spec fn meets(after: StreetMap, goal: Goal, max_distance: Int) -> Bool {
  opaque
  from = after.pickups.get(goal.from)?.place else return false
  to = after.pickups.get(goal.to)?.place else return false
  are_apart(after, from, to, max_distance)
    or (has_drive_within(after.network, from, to, goal.allowed.there)
      and has_drive_within(after.network, to, from, goal.allowed.back))
}

pub fn find_undos(
  history: History,
  found: Findings,
  comparison: Comparison,
  max_distance: Int,
) -> Undos {
  proved require found.access.is_right_for(history.map.network)

  // No undo that's named traps anything that was fine.
  claim every undos in result.pockets + result.detours {
    every undo in undos {
      if history.undone(undo) returns after { keeps_fine(history.map.network, after.network) }
    }
  }

  // Each one mends the finding that it's named for.
  claim result.pockets.size == comparison.new_pockets.size
  claim every position, undos in result.pockets {
    every undo in undos {
      if history.undone(undo) returns after { frees_new(after, comparison.new_pockets[position]) }
    }
  }

  claim result.detours.size == comparison.new_detours.size
  claim every position, undos in result.detours {
    every undo in undos {
      if history.undone(undo) returns after {
        meets(after, goals_of(history.map, found, comparison)[position], max_distance)
      }
    }
  }

  (pockets, goals) = (comparison.new_pockets, goals_of(history.map, found, comparison))
  outcomes = cores.map(shortlist(history, found, comparison), candidate => {
    try_undo(history, found.access, pockets, goals, candidate, max_distance)
  })

  gather(outcomes, pockets.size, goals.size)
}

// Lists each undo under every finding that it mends, and no other.
fn gather(outcomes: [Mended], pocket_count: Size, detour_count: Size) -> Undos {
  claim result.pockets.size == pocket_count and result.detours.size == detour_count
  claim every position, undos in result.pockets {
    every undo in undos {
      any each in outcomes { each.undo == undo and each.pockets.has(position) }
    }
  }

  claim every position, undos in result.detours {
    every undo in undos {
      any each in outcomes { each.undo == undo and each.detours.has(position) }
    }
  }

  var undos = Undos {
    pockets: List.filled(pocket_count, []),
    detours: List.filled(detour_count, []),
  }

  for mended in outcomes {
    for position in mended.pockets { undos.pockets[position].push(mended.undo) }
    for position in mended.detours { undos.detours[position].push(mended.undo) }
  }

  undos
}

fn goals_of(map: StreetMap, found: Findings, comparison: Comparison) -> List<Goal> {
  claim result.size == comparison.new_detours.size
  claim every position, goal in result {
    new = comparison.new_detours[position]
    goal.allowed == new.allowed
      and map.pickups.get(goal.from)?.name == found.detours.get(new.index)?.from.name
      and map.pickups.get(goal.to)?.name == found.detours.get(new.index)?.to.name
  }

  var indexes = Map<Text, Size>()
  for index, pickup in map.pickups {
    invariant every name, each in indexes { map.pickups.get(each)?.name == name }

    indexes[pickup.name] = index
  }

  comparison.new_detours.map(new => {
    detour = found.detours[new.index]
    (from, to) = (indexes[detour.from.name], indexes[detour.to.name])
    Goal { from, to, allowed: new.allowed }
  })
}

// An undo that traps anything that was fine mends nothing.
fn try_undo(
  history: History,
  access: Access,
  pockets: [NewPocket],
  goals: [Goal],
  candidate: Candidate,
  max_distance: Int,
) -> Mended {
  proved require access.is_right_for(history.map.network)
  claim (result.pockets.is_empty() and result.detours.is_empty())
    or keeps_fine(history.map.network, history.undone(result.undo).network)
  claim every position in result.pockets {
    position < pockets.size and frees_new(history.undone(result.undo), pockets[position])
  }

  claim every position in result.detours {
    position < goals.size and meets(history.undone(result.undo), goals[position], max_distance)
  }

  after = history.undone(candidate.undo)
  roads = Roads(after.network)
  is_main = find_main(roads).is_main
  if not spares_the_fine(history.map.network, access, after.network, is_main) {
    return Mended { undo: candidate.undo }
  }

  Mended {
    undo: candidate.undo,
    pockets: freed_pockets(after, is_main, pockets),
    detours: met_goals(after, roads, goals, candidate.detours, max_distance),
  }
}

// Whether the flags say which lanes are in the network's main one.
spec fn marks_main(is_main: [Bool], network: Network) -> Bool {
  is_main.size == 2 * network.segments.size and every id in 0..network.segments.size {
    is_trapped_in(network, id) == not (is_main[2 * id] or is_main[2 * id + 1])
  }
}

// Pickup points stay on their segments, so it's enough to look at those.
fn spares_the_fine(before: Network, access: Access, after: Network, is_main: [Bool]) -> Bool {
  proved require access.is_right_for(before), marks_main(is_main, after)
  claim if result { keeps_fine(before, after) }

  for id in 0..before.segments.size {
    if is_outside(is_main, id) and not access.is_trapped(id) { return false }
  }

  true
}

fn freed_pockets(after: StreetMap, is_main: [Bool], pockets: [NewPocket]) -> List<Size> {
  proved require marks_main(is_main, after.network)
  claim every position in result {
    position < pockets.size and frees_new(after, pockets[position])
  }

  var freed = List<Size>()
  for position, pocket in pockets {
    if pocket.segments.any(id => is_outside(is_main, id)) { continue }
    if pocket.pickups.any(id => is_outside(is_main, after.pickups[id].place.segment)) { continue }
    freed.push(position)
  }

  freed
}

// Returns those of the positions whose goals are met. A point on a restored segment may have moved,
// so that the two are no longer nearby.
fn met_goals(
  after: StreetMap,
  roads: Roads,
  goals: [Goal],
  positions: [Size],
  max_distance: Int,
) -> List<Size> {
  proved require identical(roads.network, after.network)
  claim every position in result {
    position < goals.size and meets(after, goals[position], max_distance)
  }

  var met = List<Size>(), router = Router(roads)
  for position in positions {
    goal = goals[position]
    (from, to) = (after.pickups[goal.from].place, after.pickups[goal.to].place)
    if are_apart(after, from, to, max_distance)
        or router.drives(from, to).are_within(goal.allowed) {
      met.push(position)
    }
  }

  met
}

fn are_apart(map: StreetMap, one: Place, other: Place, max_distance: Int) -> Bool {
  map.position(:along(one)).distance_to(map.position(:along(other))) > max_distance
}
