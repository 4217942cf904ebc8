// Finds the pickup points of an earlier map that an edit has dropped, or left far from their roads.
import ./street_map { Pickup, StreetMap }

// Whether the map still has the earlier map's point, no more than 25 m further from its segment.
pub spec fn keeps_pickup(map: StreetMap, earlier: StreetMap, was: Pickup) -> Bool {
  opaque
  any now in map.pickups {
    now.name == was.name
      and if map.distance_off(now) returns distance {
        if earlier.distance_off(was) returns before { distance - before <= 25_00 }
      }
  }
}
