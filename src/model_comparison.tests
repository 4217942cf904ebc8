// A slow, plain model of what's new, standing and gone since an earlier map.
import ./findings { Limits }
import ./model
import ./model_drives { Pair }
import ./model_geometry
import ./street_map { Pickup, StreetMap }

// Whether the map has a segment of that name, and it's trapped.
pub fn traps_segment(map: StreetMap, name: Str) -> Bool {
  id = map.segment_names.find_where(each => each == name) else return false
  model.verdicts(map.network)[id] != "fine"
}

pub fn traps_pickup(map: StreetMap, name: Str) -> Bool {
  pickup = map.pickups.first_where(each => each.name == name) else return false
  traps_segment(map, map.segment_names[pickup.place.segment])
}

// Returns the names of a pocket's newly trapped segments and pickup points.
pub fn newly_trapped(
  map: StreetMap,
  earlier: StreetMap,
  pocket: [Size],
) -> (List<Text>, List<Text>) {
  segments = pocket.map(id => map.segment_names[id])
  pickups = map.pickups.filter(each => pocket.has(each.place.segment)).map(each => each.name)
  (
    segments.filter(name => not traps_segment(earlier, name)),
    pickups.filter(name => not traps_pickup(earlier, name)),
  )
}

pub fn is_new_pocket(map: StreetMap, earlier: StreetMap, pocket: [Size]) -> Bool {
  (segments, pickups) = newly_trapped(map, earlier, pocket)
  segments.size + pickups.size > 0
}

// Returns the detour, if any, between the points of the same names as another map's pair.
pub fn same_pair(pairs: [Pair], pair: Pair) -> Pair? {
  pairs.first_where(each => {
    Set.of([each.from.name, each.to.name]) == Set.of([pair.from.name, pair.to.name])
  })
}

pub fn is_standing(earlier_pairs: [Pair], pair: Pair, max_drive: Int) -> Bool {
  was = same_pair(earlier_pairs, pair) else return false
  not has_grown(pair.there, was.there) and [pair.from, pair.to].all(start => {
    drive = drive_from(pair, start.name)
    drive <= max_drive or not has_grown(drive, drive_from(was, start.name))
  })
}

fn drive_from(pair: Pair, start: Str) -> Int {
  if pair.from.name == start { pair.there } else { pair.back }
}

fn has_grown(drive: Int, was: Int) -> Bool { 10 * (drive - was) > was }

// Returns none unless a new detour would stand if only its longer drive were compared.
pub fn earlier_shorter_drive(earlier_pairs: [Pair], pair: Pair) -> Int? {
  was = try same_pair(earlier_pairs, pair)
  if has_grown(pair.there, was.there) { none } else { was.back }
}

pub fn earlier_longer_drive(earlier: StreetMap, pair: Pair) -> Int? {
  from = try earlier.pickups.first_where(each => each.name == pair.from.name)
  to = try earlier.pickups.first_where(each => each.name == pair.to.name)
  if traps_pickup(earlier, from.name) or traps_pickup(earlier, to.name) { return none }
  there = model_drives.drive(earlier.network, from.place, to.place) else panic("both are fine")
  back = model_drives.drive(earlier.network, to.place, from.place) else panic("both are fine")
  max(there, back)
}

pub fn is_lost(map: StreetMap, earlier: StreetMap, was: Pickup) -> Bool {
  now = map.pickups.first_where(each => each.name == was.name) else return true
  model_geometry.distance_off(map, now) > model_geometry.distance_off(earlier, was) + 25_00
}

pub fn gone_pockets(map: StreetMap, earlier: StreetMap) -> List<List<Size>> {
  model.pockets(earlier.network).filter(pocket => {
    pocket.all(id => not traps_segment(map, earlier.segment_names[id]))
  })
}

pub fn gone_detours(map: StreetMap, earlier: StreetMap, limits: Limits) -> List<Pair> {
  pairs = detours(map, limits)
  detours(earlier, limits).filter(pair => {
    same_pair(pairs, pair) is none
      and [pair.from, pair.to].all(
        pickup => not traps_pickup(map, pickup.name) and not is_lost(map, earlier, pickup)
      )
  })
}

pub fn detours(map: StreetMap, limits: Limits) -> List<Pair> {
  model_drives.detours(map, limits.max_distance, limits.max_drive)
}
