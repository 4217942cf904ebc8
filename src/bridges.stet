// Keeps joins away from bridges and tunnels, where a map can't always say what's an approach.
import ./changes { Change }
import ./corners { is_dead_end }
import ./street_map { StreetMap }

// Whether the change is a join with an end that's close to a loose end on another level.
pub spec fn is_by_loose_end(map: StreetMap, change: Change, max_gap: Int) -> Bool {
  opaque
  :join(join) = change else return false
  any segment in map.network.segments {
    segment.level != 0 and segment.level != join.level and any end in [segment.from, segment.to] {
      is_dead_end(map.network, :junction(end)) and any spot in [join.first, join.second] {
        if map.distance_between(spot, :junction(end)) returns distance {
          distance <= max(max_gap, join.gap)
        }
      }
    }
  }
}
