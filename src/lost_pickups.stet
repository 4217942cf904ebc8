// Finds the pickup points of an earlier map that an edit has dropped, or left far from their roads.
import ./street_map { Pickup, StreetMap }

// A point may be this much further from its segment than it was, in centimetres.
const max_drift = 25_00

// `now` is none if the map lacks it.
pub data LostPickup { name: Text, now: Pickup? }

// Whether the map still has the earlier map's point, no more than 25 m further from its segment.
pub spec fn keeps_pickup(map: StreetMap, earlier: StreetMap, was: Pickup) -> Bool {
  opaque
  any now in map.pickups {
    now.name == was.name
      and if map.distance_off(now) returns distance {
        if earlier.distance_off(was) returns before { distance - before <= 25_00 }
      }
  }
}

// Returns them in the earlier map's order.
pub fn find_lost_pickups(map: StreetMap, earlier: StreetMap) -> List<LostPickup> {
  claim every was in earlier.pickups {
    keeps_pickup(map, earlier, was) or result.any(lost => lost.name == was.name)
  }

  by_name = Map.of(map.pickups, pickup => (pickup.name, pickup))
  earlier.pickups.filter_map(was => {
    now = by_name.get(was.name) else return LostPickup { name: was.name, now: none }
    if map.distance_off(now) - earlier.distance_off(was) <= max_drift { return none }
    LostPickup { name: was.name, now }
  })
}
