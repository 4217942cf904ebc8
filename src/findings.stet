// Runs every check on a map.
import ./access { Access }
import ./changes { Change, reversals }
import ./circuits { is_trapped_in }
import ./detour_repairs { Shortcut, mends_detour, repair_detours }
import ./detours { Detour, find_detours, is_detour, names_real_signs }
import ./far_joins { find_far_joins }
import ./join_rules { may_suggest }
import ./joins { find_joins }
import ./pocket_repairs { Repair, mends_pocket, repair_pockets }
import ./pockets { Pocket, find_pockets, is_well_described }
import ./repair_search { RepairSearch }
import ./roads { Roads }
import ./street_map { StreetMap }

// In centimetres.
pub data Limits {
  max_gap: Int,       // Roads this close almost join.
  max_reach: Int,     // A pocket that meets nothing may be joined to a road this close.
  max_distance: Int,  // Pickup points this close are nearby.
  max_drive: Int,     // A longer drive between nearby points is a detour.
}

// A finding's list of repairs is empty until `add_repairs` has been asked for it.
pub data Findings {
  roads: Roads,
  access: Access,
  pockets: List<Pocket>,
  pocket_repairs: List<List<Repair>>,  // one list for each pocket
  detours: List<Detour>,
  detour_repairs: List<List<Shortcut>>,  // one list for each detour
}

pub fn Findings.is_empty(self) -> Bool { @pockets.is_empty() and @detours.is_empty() }

// Whether the roads and the access are those of this map, and so are the pockets and the detours.
pub spec fn Findings.are_true_of(self, map: StreetMap, limits: Limits) -> Bool {
  identical(@roads.network, map.network)
    and @access.is_right_for(map.network)
    // Each trapped segment is in exactly one pocket, and no other segment is in any.
    and (every segment in 0..map.network.segments.size {
      @pockets.sum(pocket => pocket.segments.count_of(segment))
        == Int(is_trapped_in(map.network, segment))
    })
    // Each pocket has the right label and the right boundary.
    and (every pocket in @pockets { is_well_described(map.network, pocket) })
    // Each detour's route is legal and over the limit, and its signs close a short way.
    and every detour in @detours {
      is_detour(map, detour, limits.max_distance, limits.max_drive)
        and names_real_signs(map.network, detour, limits.max_drive)
    }
}

// Whether each repair does just what it says for its own pocket or detour, and traps nothing.
pub spec fn Findings.have_sound_repairs(self, map: StreetMap, limits: Limits) -> Bool {
  @pocket_repairs.size == @pockets.size
    and @detour_repairs.size == @detours.size
    and (every index, repairs in @pocket_repairs {
      every repair in repairs {
        may_suggest(map, repair.change, limits.max_gap)
          and is_close_enough(@pockets[index], repair.change, limits)
          and mends_pocket(map.network, @pockets[index], repair)
      }
    })
    and every index, shortcuts in @detour_repairs {
      every shortcut in shortcuts {
        may_suggest(map, shortcut.change, limits.max_gap)
          and is_within(shortcut.change, limits.max_gap)
          and mends_detour(map.network, @detours[index], shortcut, limits.max_drive)
      }
    }
}

// Only a pocket that meets the main network nowhere may get a join that's longer than the gap.
spec fn is_close_enough(pocket: Pocket, change: Change, limits: Limits) -> Bool {
  is_within(change, limits.max_gap)
    or (pocket.boundary.is_empty() and is_within(change, limits.max_reach))
}

// A reversal has no length, and nor does a join where roads cross.
spec fn is_within(change: Change, limit: Int) -> Bool {
  if change is :join(join) { join.gap <= max(limit, 0) } else { true }
}

pub fn check(map: StreetMap, limits: Limits) -> Findings {
  claim result.are_true_of(map, limits) and result.have_sound_repairs(map, limits)

  var found = survey(map, limits)
  pockets = List.filled_by(found.pockets.size, index => Size(index))
  detours = List.filled_by(found.detours.size, index => Size(index))
  found.add_repairs(map, limits, pockets, detours)
  found
}

// Finds the pockets and the detours, but none of their repairs, which take far longer.
pub fn survey(map: StreetMap, limits: Limits) -> Findings {
  claim result.are_true_of(map, limits) and result.have_sound_repairs(map, limits)

  roads = Roads(map.network)
  access = Access(roads)
  pockets = find_pockets(roads, access)
  detours = find_detours(map, roads, access, limits.max_distance, limits.max_drive)
  pocket_repairs = List.filled(pockets.size, List<Repair>())
  detour_repairs = List.filled(detours.size, List<Shortcut>())
  Findings { roads, access, pockets, pocket_repairs, detours, detour_repairs }
}

// Finds the repairs of the pockets and the detours at these indexes.
pub fn Findings.add_repairs(
  edit self,
  map: StreetMap,
  limits: Limits,
  pocket_indexes: [Size],
  detour_indexes: [Size],
) {
  proved require @are_true_of(map, limits), @have_sound_repairs(map, limits)
  claim @have_sound_repairs(map, limits)
  claim identical(self, Findings {
    ..old self,
    pocket_repairs: @pocket_repairs,
    detour_repairs: @detour_repairs,
  })

  search = RepairSearch(map, @roads, @access, limits.max_gap)
  joins = find_joins(search.rules)
  changes = reversals(map.network) + joins.preferred.map(join => Change.join(join))
  fallbacks = joins.fallbacks.map(join => Change.join(join))

  pockets = pocket_indexes.map(index => @pockets[index])
  var repairs = repair_pockets(search, pockets, changes, fallbacks)
  add_far_repairs(edit repairs, search, pockets, limits.max_reach)
  for position, index in pocket_indexes { @pocket_repairs[index] = repairs[position] }

  detours = detour_indexes.map(index => @detours[index])
  shortcuts = repair_detours(search, detours, changes, fallbacks, limits.max_drive)
  for position, index in detour_indexes { @detour_repairs[index] = shortcuts[position] }
}

// Looks further for each pocket that meets the main network nowhere, and has no repair so far.
fn add_far_repairs(
  edit repairs: [List<Repair>],
  search: RepairSearch,
  pockets: [Pocket],
  max_reach: Int,
) {
  proved require repairs.size == pockets.size

  // Every other pocket is left as it was, and so are all of them if the reach is within the gap.
  claim every index, pocket in pockets {
    repairs[index] == (old repairs)[index]
      or (max_reach > search.max_gap()
        and pocket.boundary.is_empty()
        and (old repairs)[index].is_empty()
        and every repair in repairs[index] {
          may_suggest(search.map(), repair.change, search.max_gap())
            and is_within(repair.change, max_reach)
            and mends_pocket(search.map().network, pocket, repair)
        })
  }

  if max_reach <= search.max_gap() { return }
  indexes = List
    .filled_by(pockets.size, index => index)
    .filter(index => pockets[index].boundary.is_empty() and repairs[index].is_empty())
  stranded = indexes.map(index => pockets[index])
  changes = find_far_joins(search, stranded, max_reach).map(join => Change.join(join))
  tried = repair_pockets(search, stranded, changes, [])
  for position, index in indexes { repairs[index] = tried[position] }
}
