// Tells a new pocket from one that's standing, by the names of what an earlier map had trapped.
import ./access { Access }
import ./circuits { is_trapped_in }
import ./network { SegmentId }
import ./pockets { Pocket, are_pickups_in, pickups_in }
import ./street_map { StreetMap }

// A pocket's index among the findings, and what's newly trapped in it, in the order of the map.
pub data NewPocket { index: Size, segments: List<SegmentId>, pickups: List<Size> }

// Whether the map has a trapped segment of this name.
spec fn traps_segment(map: StreetMap, name: Str) -> Bool {
  any id, each in map.segment_names { each == name and is_trapped_in(map.network, id) }
}

spec fn traps_pickup(map: StreetMap, name: Str) -> Bool {
  any pickup in map.pickups {
    pickup.name == name and is_trapped_in(map.network, pickup.place.segment)
  }
}

// Whether every segment and pickup point that's trapped was trapped before.
pub spec fn traps_nothing_new(map: StreetMap, earlier: StreetMap) -> Bool {
  (every id, name in map.segment_names {
    if is_trapped_in(map.network, id) { traps_segment(earlier, name) }
  })
    and every pickup in map.pickups {
      if is_trapped_in(map.network, pickup.place.segment) { traps_pickup(earlier, pickup.name) }
    }
}

// Whether it lists just those of the pocket's segments and pickup points that are newly trapped.
pub spec fn NewPocket.is_right_for(
  self,
  map: StreetMap,
  pocket: Pocket,
  earlier: StreetMap,
) -> Bool {
  (every id, name in map.segment_names {
    @segments.has(id) == (pocket.segments.has(id) and not traps_segment(earlier, name))
  })
    and every index, pickup in map.pickups {
      @pickups.has(index)
        == (pocket.segments.has(pickup.place.segment) and not traps_pickup(earlier, pickup.name))
    }
}

// The names of all that's trapped on one map.
pub data Trapped { segments: Set<Text>, pickups: Set<Text> }

spec fn Trapped.are_those_of(self, map: StreetMap) -> Bool {
  (every name: Text { @segments.has(name) == traps_segment(map, name) })
    and every name: Text { @pickups.has(name) == traps_pickup(map, name) }
}

pub fn Trapped.new(map: StreetMap, access: Access) -> Trapped {
  proved require access.is_right_for(map.network)
  claim result.are_those_of(map)
  claim map.segment_names.size <= map.network.segments.size
  claim every pickup in map.pickups { pickup.place.segment < map.network.segments.size }

  var trapped = Trapped { segments: Set(), pickups: Set() }
  for id, name in map.segment_names {
    if access.is_trapped(id) { trapped.segments.add(name) }
  }

  for pickup in map.pickups {
    if access.is_trapped(pickup.place.segment) { trapped.pickups.add(pickup.name) }
  }

  trapped
}

// Returns the new pockets, and the indexes of the others.
pub fn sort_pockets(
  map: StreetMap,
  pockets: [Pocket],
  before: Trapped,
) -> (List<NewPocket>, List<Size>) {
  claim every new in result.0 {
    new.index < pockets.size and new.lists_all_but(before, map, pockets[new.index])
  }

  claim every index, pocket in pockets {
    result.0.any(new => new.index == index) == not before.cover(map, pocket)
  }

  pickups = pickups_in(map, pockets)
  var new = List<NewPocket>(), standing = List<Size>()
  for index, pocket in pockets {
    invariant every each in new {
      each.index < index and each.lists_all_but(before, map, pockets[each.index])
    }

    match newly_trapped(map, index, pocket, pickups[index], before) {
      some(added) => new.push(added)
      none => standing.push(index)
    }
  }

  (new, standing)
}

// Whether all that's in the pocket is among these names.
spec fn Trapped.cover(self, map: StreetMap, pocket: Pocket) -> Bool {
  (every id, name in map.segment_names { not pocket.segments.has(id) or @segments.has(name) })
    and every pickup in map.pickups {
      not pocket.segments.has(pickup.place.segment) or @pickups.has(pickup.name)
    }
}

spec fn NewPocket.lists_all_but(self, before: Trapped, map: StreetMap, pocket: Pocket) -> Bool {
  (every id, name in map.segment_names {
    @segments.has(id) == (pocket.segments.has(id) and not before.segments.has(name))
  })
    and every index, pickup in map.pickups {
      @pickups.has(index)
        == (pocket.segments.has(pickup.place.segment) and not before.pickups.has(pickup.name))
    }
}

// Returns none if the pocket is standing.
fn newly_trapped(
  map: StreetMap,
  index: Size,
  pocket: Pocket,
  inside: [Size],
  before: Trapped,
) -> NewPocket? {
  proved require are_pickups_in(map, pocket, inside)
  claim (result is none) == before.cover(map, pocket)
  claim if result is some(new) {
    new.index == index and new.lists_all_but(before, map, pocket)
  }

  segments = pocket.segments.filter(id => not before.segments.has(map.segment_names[id]))
  pickups = inside.filter(id => not before.pickups.has(map.pickups[id].name))
  if segments.is_empty() and pickups.is_empty() { return none }
  NewPocket { index, segments, pickups }
}
