// Finds the undos that mend each new finding, by making each one and checking the whole map afresh.
import cores
import ./access { is_outside }
import ./circuits { find_main }
import ./comparison { Comparison, NewPocket }
import ./findings { Findings }
import ./roads { Roads }
import ./routes { Router }
import ./street_map { StreetMap }
import ./undo_shortlist { shortlist }
import ./undos { History, Undo }

// One list for each new pocket, and one for each new detour.
pub data Undos { pockets: List<List<Undo>>, detours: List<List<Undo>> }

// The indexes of a new detour's pickup points, and the longest drive that would mend it.
data Goal { from: Size, to: Size, allowed_drive: Int }

// The positions, among the new pockets and the new detours, of those that one undo mends.
data Mended { pockets: List<Size> = [], detours: List<Size> = [] }

pub fn find_undos(
  history: History,
  found: Findings,
  comparison: Comparison,
  max_distance: Int,
) -> Undos {
  (pockets, goals) = (comparison.new_pockets, goals_of(history.map, found, comparison))
  hopeful = shortlist(history, found, comparison)
  outcomes = cores.map(hopeful, candidate => {
    try_undone(
      history.undone(candidate.undo),
      found,
      pockets,
      goals,
      candidate.detours,
      max_distance,
    )
  })

  var undos = Undos { pockets: List.filled(pockets.size, []), detours: List.filled(goals.size, []) }
  for index, mended in outcomes {
    for position in mended.pockets { undos.pockets[position].push(hopeful[index].undo) }
    for position in mended.detours { undos.detours[position].push(hopeful[index].undo) }
  }

  undos
}

fn goals_of(map: StreetMap, found: Findings, comparison: Comparison) -> List<Goal> {
  var indexes = Map<Text, Size>()
  for index, pickup in map.pickups { indexes[pickup.name] = index }
  comparison.new_detours.map(new => {
    detour = found.detours[new.index]
    (from, to) = (indexes[detour.from.name], indexes[detour.to.name])
    Goal { from, to, allowed_drive: new.allowed_drive }
  })
}

// An undo that traps anything that was fine mends nothing. Pickup points stay on their segments, so
// it's enough to look at those.
fn try_undone(
  after: StreetMap,
  found: Findings,
  pockets: [NewPocket],
  goals: [Goal],
  hopeful_detours: [Size],
  max_distance: Int,
) -> Mended {
  roads = Roads(after.network)
  is_main = find_main(roads).is_main
  for segment in 0..found.roads.network.segments.size {
    if is_outside(is_main, segment) and not found.access.is_trapped(segment) { return Mended {} }
  }

  var mended = Mended {}, router = Router(roads)
  for position, pocket in pockets {
    if is_freed(after, is_main, pocket) { mended.pockets.push(position) }
  }

  for position in hopeful_detours {
    if is_met(edit router, after, goals[position], max_distance) { mended.detours.push(position) }
  }

  mended
}

fn is_freed(after: StreetMap, is_main: [Bool], pocket: NewPocket) -> Bool {
  not pocket.segments.any(segment => is_outside(is_main, segment))
    and not pocket.pickups.any(index => is_outside(is_main, after.pickups[index].place.segment))
}

// A point on a restored segment may have moved, so that the two are no longer nearby.
fn is_met(edit router: Router, after: StreetMap, goal: Goal, max_distance: Int) -> Bool {
  (from, to) = (after.pickups[goal.from].place, after.pickups[goal.to].place)
  after.position(:along(from)).distance_to(after.position(:along(to))) > max_distance
    or router.longer_drive(from, to) <= goal.allowed_drive
}
