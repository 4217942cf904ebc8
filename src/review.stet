// Checks a map against an earlier one.
import ./comparison { Comparison, compare }
import ./findings { Findings, Limits, survey }
import ./street_map { StreetMap }
import ./undo_trials { Undos, find_undos }
import ./undos { History }

pub data Review {
  found: Findings,  // Only the new ones have their repairs.
  comparison: Comparison,
  undos: Undos,
}

pub fn review(map: StreetMap, earlier: StreetMap, limits: Limits) -> Review {
  var found = survey(map, limits)
  comparison = compare(map, found, earlier, survey(earlier, limits), limits.max_drive)
  found.add_repairs(
    map,
    limits,
    comparison.new_pockets.map(new => new.index),
    comparison.new_detours.map(new => new.index),
  )
  undos = find_undos(History(map, earlier), found, comparison, limits.max_distance)
  Review { found, comparison, undos }
}
