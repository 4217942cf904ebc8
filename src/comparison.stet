// Sorts the findings on two maps into the new, the standing and the gone. The maps number their
// parts differently, so those are matched by name.
import ./circuits { is_trapped_in }
import ./detours { Detour }
import ./findings { Findings, Limits }
import ./lost_pickups { LostPickup, find_lost_pickups, keeps_pickup }
import ./new_detours {
  DetoursByName, NewDetour, PickupRouter, are_allowed, is_standing, sort_detours,
}
import ./new_pockets { NewPocket, Trapped, sort_pockets, traps_nothing_new }
import ./pockets { Pocket }
import ./street_map { StreetMap }

// Standing findings are given by their indexes. Gone ones are the earlier map's own.
pub data Comparison {
  new_pockets: List<NewPocket>,
  new_detours: List<NewDetour>,
  lost_pickups: List<LostPickup>,  // Each of these counts as new too.
  standing_pockets: List<Size>,
  standing_detours: List<Size>,
  gone_pockets: List<Pocket>,
  gone_detours: List<Detour>,
}

pub fn Comparison.has_new(self) -> Bool {
  not @new_pockets.is_empty() or not @new_detours.is_empty() or not @lost_pickups.is_empty()
}

pub fn compare(
  map: StreetMap,
  found: Findings,
  earlier: StreetMap,
  found_earlier: Findings,
  limits: Limits,
) -> Comparison {
  proved require found.are_true_of(map, limits), found_earlier.are_true_of(earlier, limits)

  // Nothing new passes as standing.
  claim result.new_pockets.is_empty() == traps_nothing_new(map, earlier)
  claim every index, detour in found.detours {
    is_standing(detour, found_earlier.detours, limits.max_drive)
      or result.new_detours.any(new => new.index == index)
  }

  claim every was in earlier.pickups {
    keeps_pickup(map, earlier, was) or result.lost_pickups.any(lost => lost.name == was.name)
  }

  claim every new in result.new_pockets {
    found.pockets.get(new.index) is some(pocket) and new.is_right_for(map, pocket, earlier)
  }

  claim every new in result.new_detours {
    found.detours.get(new.index) is some(detour)
      and are_allowed(new.allowed, detour, found_earlier.detours, limits.max_drive)
  }

  (trapped, trapped_before) = (Trapped(map, found.access), Trapped(earlier, found_earlier.access))
  (new_pockets, standing_pockets) = sort_pockets(map, found.pockets, trapped_before)
  proof hold_the_trapped(map, found, limits)

  detours_before = DetoursByName(found_earlier.detours)
  var router = PickupRouter(earlier, found_earlier)
  (new_detours, standing_detours) =
    sort_detours(found.detours, detours_before, edit router, limits.max_drive)

  lost_pickups = find_lost_pickups(map, earlier)
  Comparison {
    new_pockets,
    new_detours,
    lost_pickups,
    standing_pockets,
    standing_detours,
    gone_pockets: gone_pockets(earlier, found_earlier.pockets, trapped),
    gone_detours: gone_detours(found_earlier.detours, found.detours, trapped, lost_pickups),
  }
}

// An earlier pocket is gone if none of its segments is trapped now.
fn gone_pockets(earlier: StreetMap, earlier_pockets: [Pocket], trapped: Trapped) -> List<Pocket> {
  earlier_pockets.filter(pocket => {
    not pocket.segments.any(id => trapped.segments.has(earlier.segment_names[id]))
  })
}

// An earlier detour is gone if its points no longer make one, and neither is trapped now, or lost.
fn gone_detours(
  earlier_detours: [Detour],
  detours: [Detour],
  trapped: Trapped,
  lost_pickups: [LostPickup],
) -> List<Detour> {
  now = DetoursByName(detours)
  lost = Set.of(lost_pickups.map(each => each.name))
  earlier_detours.filter(detour => {
    if now.drives_of(detour) is not none { return false }
    not [detour.from, detour.to].any(end => trapped.pickups.has(end.name) or lost.has(end.name))
  })
}

proof fn hold_the_trapped(map: StreetMap, found: Findings, limits: Limits) {
  require found.are_true_of(map, limits)
  claim every id in 0..map.network.segments.size {
    is_trapped_in(map.network, id) == any pocket in found.pockets { pocket.segments.has(id) }
  }
}
