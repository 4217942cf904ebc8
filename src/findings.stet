// Runs every check on a map.
import ./access { Access }
import ./changes { Change, reversals }
import ./circuits { is_trapped_in }
import ./corners { is_corner_cut }
import ./detour_repairs { Shortcut, mends_detour, repair_detours }
import ./detours { Detour, find_detours, is_detour, names_real_signs }
import ./joins { find_joins, keeps_to_one_level }
import ./network { Network }
import ./pocket_repairs { Repair, mends_pocket, repair_pockets }
import ./pockets { Pocket, find_pockets, is_well_described }
import ./roads { Roads }
import ./street_map { StreetMap }

// In centimetres.
pub data Limits {
  max_gap: Int,       // Roads this close almost join.
  max_distance: Int,  // Pickup points this close are nearby.
  max_drive: Int,     // A longer drive between nearby points is a detour.
}

pub data Findings {
  roads: Roads,
  access: Access,
  pockets: List<Pocket>,
  pocket_repairs: List<List<Repair>>,  // one list for each pocket
  detours: List<Detour>,
  detour_repairs: List<List<Shortcut>>,  // one list for each detour
}

pub fn Findings.is_empty(self) -> Bool { @pockets.is_empty() and @detours.is_empty() }

spec fn respects_levels(network: Network, change: Change) -> Bool {
  if change is :join(join) { keeps_to_one_level(network, join) } else { true }
}

pub fn check(map: StreetMap, limits: Limits) -> Findings {
  // The roads and the access are those of this map.
  claim identical(result.roads.network, map.network) and result.access.is_right_for(map.network)

  // No repair joins roads on different levels.
  claim every repairs in result.pocket_repairs {
    every repair in repairs { respects_levels(map.network, repair.change) }
  }

  claim every shortcuts in result.detour_repairs {
    every shortcut in shortcuts { respects_levels(map.network, shortcut.change) }
  }

  // No repair only cuts a corner between roads that already meet.
  claim every repairs in result.pocket_repairs {
    every repair in repairs {
      not is_corner_cut(map.network, repair.change, limits.max_gap)
    }
  }

  claim every shortcuts in result.detour_repairs {
    every shortcut in shortcuts {
      not is_corner_cut(map.network, shortcut.change, limits.max_gap)
    }
  }

  // Each trapped segment is in exactly one pocket, and no other segment is in any.
  claim every segment in 0..map.network.segments.size {
    result.pockets.sum(pocket => pocket.segments.count_of(segment))
      == Int(is_trapped_in(map.network, segment))
  }

  // Each pocket has the right label and the right boundary.
  claim every pocket in result.pockets { is_well_described(map.network, pocket) }

  // Each of a pocket's repairs frees what it says of that pocket, and traps nothing.
  claim result.pocket_repairs.size == result.pockets.size
  claim every index, repairs in result.pocket_repairs {
    every repair in repairs { mends_pocket(map.network, result.pockets[index], repair) }
  }

  // Each detour's route is legal and over the limit, and the signs that it names close a short way.
  claim every detour in result.detours {
    is_detour(map, detour, limits.max_distance, limits.max_drive)
      and names_real_signs(map.network, detour, limits.max_drive)
  }

  // Each of a detour's repairs shortens that detour as much as it says, and traps nothing.
  claim result.detour_repairs.size == result.detours.size
  claim every index, shortcuts in result.detour_repairs {
    every shortcut in shortcuts {
      mends_detour(map.network, result.detours[index], shortcut, limits.max_drive)
    }
  }

  roads = Roads(map.network)
  access = Access(roads)
  joins = find_joins(map, roads, limits.max_gap)
  changes = reversals(map.network) + joins.preferred.map(join => Change.join(join))
  fallbacks = joins.fallbacks.map(join => Change.join(join))
  pockets = find_pockets(roads, access)
  pocket_repairs = repair_pockets(roads, access, pockets, changes, fallbacks, limits.max_gap)
  detours = find_detours(map, roads, access, limits.max_distance, limits.max_drive)
  detour_repairs =
    repair_detours(roads, access, detours, changes, fallbacks, limits.max_gap, limits.max_drive)
  Findings { roads, access, pockets, pocket_repairs, detours, detour_repairs }
}
