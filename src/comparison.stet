// Sorts the findings on two maps into the new, the standing and the gone. The maps number their
// parts differently, so those are matched by name.
import ./circuits { is_trapped_in }
import ./detours { Detour }
import ./findings { Findings, Limits }
import ./lost_pickups { LostPickup, find_lost_pickups, keeps_pickup }
import ./network { SegmentId }
import ./pockets { Pocket, are_pickups_in, pickups_in }
import ./routes { Drives, Router }
import ./street_map { StreetMap }

// A pocket's index among the findings, and what's newly trapped in it, in the order of the map.
pub data NewPocket { index: Size, segments: List<SegmentId>, pickups: List<Size> }

pub data NewDetour {
  index: Size,
  allowed: Drives,  // Drives that are no longer would make a standing detour, or none at all.
  earlier_drive: Int? = none,  // the longer one, unless either point was missing or trapped
  earlier_shorter_drive: Int? = none,  // It's only given if the longer drive alone would stand.
}

// Standing findings are given by their indexes. Gone ones are the earlier map's own.
pub data Comparison {
  new_pockets: List<NewPocket>,
  new_detours: List<NewDetour>,
  lost_pickups: List<LostPickup>,  // Each of these counts as new too.
  standing_pockets: List<Size>,
  standing_detours: List<Size>,
  gone_pockets: List<Pocket>,
  gone_detours: List<Detour>,
}

pub fn Comparison.has_new(self) -> Bool {
  not @new_pockets.is_empty() or not @new_detours.is_empty() or not @lost_pickups.is_empty()
}

// Whether the map has a trapped segment of this name.
spec fn traps_segment(map: StreetMap, name: Str) -> Bool {
  any id, each in map.segment_names { each == name and is_trapped_in(map.network, id) }
}

spec fn traps_pickup(map: StreetMap, name: Str) -> Bool {
  any pickup in map.pickups {
    pickup.name == name and is_trapped_in(map.network, pickup.place.segment)
  }
}

// Whether every segment and pickup point that's trapped was trapped before.
pub spec fn traps_nothing_new(map: StreetMap, earlier: StreetMap) -> Bool {
  (every id, name in map.segment_names {
    if is_trapped_in(map.network, id) { traps_segment(earlier, name) }
  })
    and every pickup in map.pickups {
      if is_trapped_in(map.network, pickup.place.segment) { traps_pickup(earlier, pickup.name) }
    }
}

// Whether its points made one of the earlier detours, and neither its longer drive, nor a drive
// that's over the limit in either direction, has grown by more than a tenth.
pub spec fn is_standing(detour: Detour, earlier_detours: [Detour], max_drive: Int) -> Bool {
  any was in earlier_detours {
    10 * detour.drives.there <= 11 * was.drives.there
      and are_little_worse(detour.drives, detour, was, max_drive)
  }
}

// Whether `was` is between the detour's points, and these drives between them are each within the
// limit, or at most a tenth longer than its drive in the same direction.
spec fn are_little_worse(drives: Drives, detour: Detour, was: Detour, max_drive: Int) -> Bool {
  (from, to) = (detour.from.name, detour.to.name)
  (from == was.from.name
      and to == was.to.name
      and is_little_worse(drives.there, was.drives.there, max_drive)
      and is_little_worse(drives.back, was.drives.back, max_drive))
    or (from == was.to.name
      and to == was.from.name
      and is_little_worse(drives.there, was.drives.back, max_drive)
      and is_little_worse(drives.back, was.drives.there, max_drive))
}

spec fn is_little_worse(drive: Int, earlier_drive: Int, max_drive: Int) -> Bool {
  drive <= max_drive or 10 * drive <= 11 * earlier_drive
}

// Whether it lists just those of the pocket's segments and pickup points that are newly trapped.
pub spec fn NewPocket.is_right_for(
  self,
  map: StreetMap,
  pocket: Pocket,
  earlier: StreetMap,
) -> Bool {
  (every id, name in map.segment_names {
    @segments.has(id) == (pocket.segments.has(id) and not traps_segment(earlier, name))
  })
    and every index, pickup in map.pickups {
      @pickups.has(index)
        == (pocket.segments.has(pickup.place.segment) and not traps_pickup(earlier, pickup.name))
    }
}

// Whether drives of those lengths would make no detour, or one that's standing.
pub spec fn are_allowed(
  drives: Drives,
  detour: Detour,
  earlier_detours: [Detour],
  max_drive: Int,
) -> Bool {
  (drives.there <= max_drive and drives.back <= max_drive)
    or any was in earlier_detours { are_little_worse(drives, detour, was, max_drive) }
}

// What's wrong with one map, by name.
data Faults {
  segments: Set<Text>,                 // those that are trapped
  pickups: Set<Text>,                  // likewise
  detours: Map<(Text, Text), Drives>,  // from each detour's first point to its second, and back
}

spec fn Faults.are_those_of(self, map: StreetMap, detours: [Detour]) -> Bool {
  (every name: Text { @segments.has(name) == traps_segment(map, name) })
    and (every name: Text { @pickups.has(name) == traps_pickup(map, name) })
    and every names, drives in @detours {
      any detour in detours {
        (detour.from.name, detour.to.name) == names and detour.drives == drives
      }
    }
}

fn Faults.new(map: StreetMap, found: Findings) -> Faults {
  proved require found.access.is_right_for(map.network)
  claim result.are_those_of(map, found.detours)
  claim map.segment_names.size <= map.network.segments.size
  claim every pickup in map.pickups { pickup.place.segment < map.network.segments.size }

  var faults = Faults { segments: Set(), pickups: Set(), detours: Map() }
  for id, name in map.segment_names {
    if found.access.is_trapped(id) { faults.segments.add(name) }
  }

  for pickup in map.pickups {
    if found.access.is_trapped(pickup.place.segment) { faults.pickups.add(pickup.name) }
  }

  for detour in found.detours {
    faults.detours[(detour.from.name, detour.to.name)] = detour.drives
  }

  faults
}

// Returns the drives between another map's detour's points, in its order, if they make one here
// too.
fn Faults.drives_of(self, detour: Detour) -> Drives? {
  (from, to) = (detour.from.name, detour.to.name)
  @detours.get((from, to)) else @detours.get((to, from)).map(was => was.reversed())
}

// Any drive may grow to the limit, and each of a detour's may grow by a tenth.
spec fn Faults.allow(self, drives: Drives, detour: Detour, max_drive: Int) -> Bool {
  was = @drives_of(detour) else return drives.there <= max_drive and drives.back <= max_drive
  is_little_worse(drives.there, was.there, max_drive)
    and is_little_worse(drives.back, was.back, max_drive)
}

pub fn compare(
  map: StreetMap,
  found: Findings,
  earlier: StreetMap,
  found_earlier: Findings,
  limits: Limits,
) -> Comparison {
  proved require found.are_true_of(map, limits), found_earlier.are_true_of(earlier, limits)

  // Nothing new passes as standing.
  claim result.new_pockets.is_empty() == traps_nothing_new(map, earlier)
  claim every index, detour in found.detours {
    is_standing(detour, found_earlier.detours, limits.max_drive)
      or result.new_detours.any(new => new.index == index)
  }

  claim every was in earlier.pickups {
    keeps_pickup(map, earlier, was) or result.lost_pickups.any(lost => lost.name == was.name)
  }

  claim every new in result.new_pockets {
    found.pockets.get(new.index) is some(pocket) and new.is_right_for(map, pocket, earlier)
  }

  claim every new in result.new_detours {
    found.detours.get(new.index) is some(detour)
      and are_allowed(new.allowed, detour, found_earlier.detours, limits.max_drive)
  }

  (now, before) = (Faults(map, found), Faults(earlier, found_earlier))
  (new_pockets, standing_pockets) = sort_pockets(map, found.pockets, before)
  proof hold_the_trapped(map, found, limits)
  (grown, standing_detours) = sort_detours(found.detours, before, limits.max_drive)
  lost_pickups = find_lost_pickups(map, earlier)
  lost = Set.of(lost_pickups.map(each => each.name))
  Comparison {
    new_pockets,
    new_detours: with_earlier_drives(grown, found.detours, earlier, found_earlier),
    lost_pickups,
    standing_pockets,
    standing_detours,
    gone_pockets: found_earlier.pockets.filter(pocket => {
      not pocket.segments.any(id => now.segments.has(earlier.segment_names[id]))
    }),
    gone_detours: found_earlier.detours.filter(detour => {
      now.drives_of(detour) is none
        and [detour.from, detour.to].all(
          end => not now.pickups.has(end.name) and not lost.has(end.name)
        )
    }),
  }
}

proof fn hold_the_trapped(map: StreetMap, found: Findings, limits: Limits) {
  require found.are_true_of(map, limits)
  claim every id in 0..map.network.segments.size {
    is_trapped_in(map.network, id) == any pocket in found.pockets { pocket.segments.has(id) }
  }
}

// Returns the new pockets, and the indexes of the others.
fn sort_pockets(
  map: StreetMap,
  pockets: [Pocket],
  before: Faults,
) -> (List<NewPocket>, List<Size>) {
  claim every new in result.0 {
    new.index < pockets.size and new.lists_all_but(before, map, pockets[new.index])
  }

  claim every index, pocket in pockets {
    result.0.any(new => new.index == index) == not before.cover(map, pocket)
  }

  pickups = pickups_in(map, pockets)
  var new = List<NewPocket>(), standing = List<Size>()
  for index, pocket in pockets {
    invariant every each in new {
      each.index < index and each.lists_all_but(before, map, pockets[each.index])
    }

    match newly_trapped(map, index, pocket, pickups[index], before) {
      some(added) => new.push(added)
      none => standing.push(index)
    }
  }

  (new, standing)
}

// Whether all that's in the pocket is among these faults.
spec fn Faults.cover(self, map: StreetMap, pocket: Pocket) -> Bool {
  (every id, name in map.segment_names { not pocket.segments.has(id) or @segments.has(name) })
    and every pickup in map.pickups {
      not pocket.segments.has(pickup.place.segment) or @pickups.has(pickup.name)
    }
}

spec fn NewPocket.lists_all_but(self, before: Faults, map: StreetMap, pocket: Pocket) -> Bool {
  (every id, name in map.segment_names {
    @segments.has(id) == (pocket.segments.has(id) and not before.segments.has(name))
  })
    and every index, pickup in map.pickups {
      @pickups.has(index)
        == (pocket.segments.has(pickup.place.segment) and not before.pickups.has(pickup.name))
    }
}

// Returns none if the pocket is standing.
fn newly_trapped(
  map: StreetMap,
  index: Size,
  pocket: Pocket,
  inside: [Size],
  before: Faults,
) -> NewPocket? {
  proved require are_pickups_in(map, pocket, inside)
  claim (result is none) == before.cover(map, pocket)
  claim if result is some(new) {
    new.index == index and new.lists_all_but(before, map, pocket)
  }

  segments = pocket.segments.filter(id => not before.segments.has(map.segment_names[id]))
  pickups = inside.filter(id => not before.pickups.has(map.pickups[id].name))
  if segments.is_empty() and pickups.is_empty() { return none }
  NewPocket { index, segments, pickups }
}

// Returns the new detours, without their earlier longer drives, and the indexes of the others.
fn sort_detours(
  detours: [Detour],
  before: Faults,
  max_drive: Int,
) -> (List<NewDetour>, List<Size>) {
  claim every new in result.0 {
    new.index < detours.size and before.allow(new.allowed, detours[new.index], max_drive)
  }

  claim every index, detour in detours {
    before.allow(detour.drives, detour, max_drive) or result.0.any(new => new.index == index)
  }

  var new = List<NewDetour>(), standing = List<Size>()
  for index, detour in detours {
    match newly_long(index, detour, before, max_drive) {
      some(grown) => new.push(grown)
      none => standing.push(index)
    }
  }

  (new, standing)
}

// Returns none if the detour is standing.
fn newly_long(index: Size, detour: Detour, before: Faults, max_drive: Int) -> NewDetour? {
  was = before.drives_of(detour)
    else return NewDetour { index, allowed: Drives { there: max_drive, back: max_drive } }
  allowed = Drives {
    there: max(plus_a_tenth(was.there), max_drive),
    back: max(plus_a_tenth(was.back), max_drive),
  }

  if detour.drives.are_within(allowed) { return none }
  if detour.drives.there > plus_a_tenth(was.longer()) { return NewDetour { index, allowed } }
  NewDetour { index, allowed, earlier_shorter_drive: min(was.there, was.back) }
}

fn plus_a_tenth(length: Int) -> Int { length + length.floor_div(10) }

// The points may have been any distance apart, so each drive is searched for afresh.
fn with_earlier_drives(
  new: [NewDetour],
  detours: [Detour],
  earlier: StreetMap,
  found_earlier: Findings,
) -> List<NewDetour> {
  claim result.size == new.size and every position, each in result {
    each.index == new[position].index and each.allowed == new[position].allowed
  }

  fine = earlier.pickups.filter(pickup => not found_earlier.access.is_trapped(pickup.place.segment))
  places = Map.of(fine, pickup => (pickup.name, pickup.place))
  var router = Router(found_earlier.roads)
  new.map(each => {
    from = places.get(detours[each.index].from.name) else return each
    to = places.get(detours[each.index].to.name) else return each
    NewDetour { ..each, earlier_drive: router.longer_drive(from, to) }
  })
}
