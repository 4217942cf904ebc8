// Checks a map against an earlier one.
import cores
import ./comparison { Comparison, compare }
import ./findings { Findings, Limits, survey }
import ./lost_pickups { keeps_pickup }
import ./new_detours { is_standing }
import ./new_pockets { traps_nothing_new }
import ./street_map { StreetMap }
import ./undo_trials { Undos, find_undos }
import ./undos { History }

pub data Review {
  found: Findings,  // Only the new ones have their repairs.
  comparison: Comparison,
  undos: Undos,
}

pub fn review(map: StreetMap, earlier: StreetMap, limits: Limits) -> Review {
  claim result.found.are_true_of(map, limits) and result.found.have_sound_repairs(map, limits)

  // If nothing is new, whatever is trapped was trapped before, and every detour is standing.
  claim result.comparison.new_pockets.is_empty() == traps_nothing_new(map, earlier)
  claim result.comparison.has_new() or every detour in result.found.detours {
    is_standing(detour, survey(earlier, limits).detours, limits.max_drive)
  }

  // Nor has any pickup point been lost.
  claim result.comparison.has_new()
    or every was in earlier.pickups { keeps_pickup(map, earlier, was) }

  claim every new in result.comparison.new_pockets {
    result.found.pockets.get(new.index) is some(pocket) and new.is_right_for(map, pocket, earlier)
  }

  // Its undos are those that `find_undos` has tried for these findings.
  claim any find_undos(history, found, comparison, max_distance) returned undos {
    identical(history, History(map, earlier))
      and max_distance == limits.max_distance
      and identical(result, Review { found, comparison, undos })
  }

  // A map with many detours takes seconds to survey, so the two are done at once.
  var surveys = cores.map([map, earlier], each => survey(each, limits))
  found_earlier = surveys.remove(1)
  var found = surveys.remove(0)
  comparison = compare(map, found, earlier, found_earlier, limits)
  found.add_repairs(
    map,
    limits,
    comparison.new_pockets.map(new => new.index),
    comparison.new_detours.map(new => new.index),
  )
  undos = find_undos(History(map, earlier), found, comparison, limits.max_distance)
  Review { found, comparison, undos }
}
