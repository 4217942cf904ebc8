// Sorts the findings on two maps into the new, the standing and the gone. The maps number their
// parts differently, so those are matched by name.
import ./detours { Detour }
import ./findings { Findings }
import ./network { SegmentId }
import ./pockets { Pocket }
import ./routes { Router }
import ./street_map { StreetMap }

// A pocket's index among the findings, and what's newly trapped in it, in the order of the map.
pub data NewPocket { index: Size, segments: List<SegmentId>, pickups: List<Size> }

pub data NewDetour {
  index: Size,
  earlier_drive: Int?,  // It's none if either point was missing or trapped.
  allowed_drive: Int,   // A drive that's no longer would be a standing detour, or none at all.
}

// Standing findings are given by their indexes. Gone ones are the earlier map's own.
pub data Comparison {
  new_pockets: List<NewPocket>,
  new_detours: List<NewDetour>,
  standing_pockets: List<Size>,
  standing_detours: List<Size>,
  gone_pockets: List<Pocket>,
  gone_detours: List<Detour>,
}

pub fn Comparison.has_new(self) -> Bool {
  not @new_pockets.is_empty() or not @new_detours.is_empty()
}

// What's wrong with one map, by name.
data Faults {
  segments: Set<Text>,              // those that are trapped
  pickups: Set<Text>,               // likewise
  detours: Map<(Text, Text), Int>,  // the longer drive between each detour's points
}

fn Faults.new(map: StreetMap, found: Findings) -> Faults {
  var faults = Faults { segments: Set(), pickups: Set(), detours: Map() }
  for id, name in map.segment_names {
    if found.access.is_trapped(id) { faults.segments.add(name) }
  }

  for pickup in map.pickups {
    if found.access.is_trapped(pickup.place.segment) { faults.pickups.add(pickup.name) }
  }

  for detour in found.detours {
    faults.detours[(detour.from.name, detour.to.name)] = detour.route.length
  }

  faults
}

// Returns the longer drive between another map's detour's points, if they make one here too.
fn Faults.drive_of(self, detour: Detour) -> Int? {
  (from, to) = (detour.from.name, detour.to.name)
  @detours.get((from, to)) else @detours.get((to, from))
}

pub fn compare(
  map: StreetMap,
  found: Findings,
  earlier: StreetMap,
  found_earlier: Findings,
  max_drive: Int,
) -> Comparison {
  (now, before) = (Faults(map, found), Faults(earlier, found_earlier))
  (new_pockets, standing_pockets) = sort_pockets(map, found.pockets, before)
  (grown, standing_detours) = sort_detours(found.detours, before, max_drive)
  Comparison {
    new_pockets,
    new_detours: with_earlier_drives(grown, found.detours, earlier, found_earlier),
    standing_pockets,
    standing_detours,
    gone_pockets: found_earlier.pockets.filter(pocket => {
      not pocket.segments.any(id => now.segments.has(earlier.segment_names[id]))
    }),
    gone_detours: found_earlier.detours.filter(detour => {
      now.drive_of(detour) is none
        and not now.pickups.has(detour.from.name)
        and not now.pickups.has(detour.to.name)
    }),
  }
}

// Returns the new pockets, and the indexes of the others.
fn sort_pockets(
  map: StreetMap,
  pockets: [Pocket],
  before: Faults,
) -> (List<NewPocket>, List<Size>) {
  // For each segment, the pickup points on it that weren't trapped before.
  var untrapped_on = List.filled(map.network.segments.size, List<Size>())
  for index, pickup in map.pickups {
    if not before.pickups.has(pickup.name) { untrapped_on[pickup.place.segment].push(index) }
  }

  var new = List<NewPocket>(), standing = List<Size>()
  for index, pocket in pockets {
    segments = pocket.segments.filter(id => not before.segments.has(map.segment_names[id]))
    pickups = pocket.segments.flat_map(id => untrapped_on[id]).sorted()
    if segments.is_empty() and pickups.is_empty() {
      standing.push(index)
    } else {
      new.push(NewPocket { index, segments, pickups })
    }
  }

  (new, standing)
}

// Returns the new detours, without their earlier drives, and the indexes of the others.
fn sort_detours(
  detours: [Detour],
  before: Faults,
  max_drive: Int,
) -> (List<NewDetour>, List<Size>) {
  var new = List<NewDetour>(), standing = List<Size>()
  for index, detour in detours {
    allowed_drive = before.drive_of(detour).map(drive => drive + drive / 10) else max_drive
    if detour.route.length <= allowed_drive {
      standing.push(index)
    } else {
      new.push(NewDetour { index, earlier_drive: none, allowed_drive })
    }
  }

  (new, standing)
}

// The points may have been any distance apart, so each drive is searched for afresh.
fn with_earlier_drives(
  new: [NewDetour],
  detours: [Detour],
  earlier: StreetMap,
  found_earlier: Findings,
) -> List<NewDetour> {
  fine = earlier.pickups.filter(pickup => not found_earlier.access.is_trapped(pickup.place.segment))
  places = Map.of(fine, pickup => (pickup.name, pickup.place))
  var router = Router(found_earlier.roads)
  new.map(each => {
    from = places.get(detours[each.index].from.name) else return each
    to = places.get(detours[each.index].to.name) else return each
    NewDetour { ..each, earlier_drive: router.longer_drive(from, to) }
  })
}
