// Finds pickup points that are close together, but a long drive apart.
import ./access { Access }
import ./geometry { Line }
import ./line_index { LineIndex }
import ./network { Ban, Network, Segment, SegmentId }
import ./roads { Roads, end_of, is_open, segment_of }
import ./routes { Route, Router }
import ./street_map { Pickup, StreetMap }

// `route` is the longer of the drives between the two points, and `return_length` is the other.
pub data Detour {
  from: Pickup,
  to: Pickup,
  distance: Int,  // in a straight line
  route: Route,
  return_length: Int,
  obstacles: List<Obstacle> = [],  // It's empty if there's no short way even without the signs.
}

// A sign that closes the short way.
pub type Obstacle = one_way(SegmentId) | banned(Ban)

// Returns one detour for each pair of points that are within `max_distance`, and whose drive in
// either direction is over `max_drive`. The longest come first. A trapped point is left to its
// pocket.
pub fn find_detours(
  map: StreetMap,
  roads: Roads,
  access: Access,
  max_distance: Int,
  max_drive: Int,
) -> List<Detour> {
  pickups = map.pickups.filter(pickup => not access.is_trapped(pickup.place.segment))
  points = pickups.map(pickup => map.position(:along(pickup.place)))
  dots = points.map(point => Line { start: point, end: point })
  index = LineIndex(dots)
  var detours = List<Detour>(), router = Router(roads)
  for first, dot in dots {
    for second in index.near(dot, max_distance) {
      distance = points[first].distance_to(points[second])
      if second <= first or distance > max_distance { continue }
      drive = longer_drive(edit router, pickups[first], pickups[second], distance)
      if drive.route.length > max_drive { detours.push(drive) }
    }
  }

  detours.sort_by(detour => -detour.route.length)
  add_obstacles(edit detours, map.network, max_drive)
  detours
}

fn longer_drive(edit router: Router, one: Pickup, other: Pickup, distance: Int) -> Detour {
  there = router.shortest(one.place, other.place) else panic("the main network links them")
  back = router.shortest(other.place, one.place) else panic("the main network links them")
  if back.length > there.length {
    Detour { from: other, to: one, distance, route: back, return_length: there.length }
  } else {
    Detour { from: one, to: other, distance, route: there, return_length: back.length }
  }
}

// Finds the route that a car would take if there were no signs, and the signs that it would break.
fn add_obstacles(edit detours: [Detour], network: Network, max_drive: Int) {
  segments = network.segments.map(segment => Segment { ..segment, is_one_way: false })
  unsigned = Roads(Network { ..network, segments, bans: Set() })
  var router = Router(unsigned)
  for edit detour in detours {
    short_way = router.shortest(detour.from.place, detour.to.place)
      else panic("taking signs away closes no road")
    if short_way.length <= max_drive { detour.obstacles = obstacles_on(network, short_way) }
  }
}

fn obstacles_on(network: Network, route: Route) -> List<Obstacle> {
  var obstacles = List<Obstacle>()
  for index, lane in route.lanes {
    if not is_open(network, lane) { obstacles.push(:one_way(segment_of(lane))) }
    next = route.lanes.get(index + 1) else break
    turn = Ban { from: segment_of(lane), onto: segment_of(next), at: end_of(network, lane) }
    if network.bans.has(turn) { obstacles.push(:banned(turn)) }
  }

  obstacles
}
