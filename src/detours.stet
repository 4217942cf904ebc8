// Finds pickup points that are close together, but a long drive apart.
import ./access { Access }
import ./geometry { Line }
import ./line_index { LineIndex }
import ./network { Ban, Network, Segment, SegmentId }
import ./roads { Lane, Roads, end_of, is_open, segment_of }
import ./routes { Drives, Route, Router, has_drive_within, is_drive }
import ./street_map { Pickup, StreetMap }

// Its points are in the order that makes the drive there the longer one.
pub data Detour {
  from: Pickup,
  to: Pickup,
  distance: Int,  // in a straight line
  drives: Drives,
  lanes: List<Lane>,               // the route of the drive there
  obstacles: List<Obstacle> = [],  // It's empty if there's no short way even without the signs.
}

spec fn Detour.route(self) -> Route { Route { length: @drives.there, lanes: @lanes } }

// A sign that closes the short way.
pub type Obstacle = one_way(SegmentId) | banned(Ban)

// Whether it's between two of the map's pickup points, by a legal drive that's over `max_drive`,
// and a car can drive back in no more than the length that it gives, which is no longer.
pub spec fn is_detour(map: StreetMap, detour: Detour, max_distance: Int, max_drive: Int) -> Bool {
  map.pickups.has(detour.from)
    and map.pickups.has(detour.to)
    and is_drive(map.network, detour.from.place, detour.to.place, detour.route())
    and has_drive_within(map.network, detour.to.place, detour.from.place, detour.drives.back)
    and detour.drives.back <= detour.drives.there
    and detour.distance <= max_distance
    and detour.drives.there > max_drive
}

// Whether any signs that it names are just those that a car would break on one drive between its
// points that's within `max_drive`.
pub spec fn names_real_signs(network: Network, detour: Detour, max_drive: Int) -> Bool {
  opaque
  detour.obstacles.is_empty() or any unsigned: Network {
    any way: Route {
      is_without_signs(network, unsigned)
        and is_drive(unsigned, detour.from.place, detour.to.place, way)
        and way.length <= max_drive
        and every sign: Obstacle {
          detour.obstacles.has(sign) == breaks(network, way.lanes, sign)
        }
    }
  }
}

spec fn is_without_signs(network: Network, unsigned: Network) -> Bool {
  unsigned.bans.is_empty()
    and unsigned.segments.size == network.segments.size
    and every id, segment in network.segments {
      unsigned.segments[id] == Segment { ..segment, is_one_way: false }
    }
}

// Whether a car that drives these lanes breaks the sign.
spec fn breaks(network: Network, lanes: [Lane], sign: Obstacle) -> Bool {
  match sign {
    :one_way(id) => network.segments.get(id)?.is_one_way == true and lanes.has(2 * id + 1)
    :banned(ban) => network.bans.has(ban)
      and any index in 1..lanes.size { is_turn(network, lanes[index - 1], lanes[index], ban) }
  }
}

spec fn is_turn(network: Network, lane: Lane, next: Lane, turn: Ban) -> Bool {
  segment = network.segments.get(lane / 2) else return false
  turn.from == lane / 2
    and turn.onto == next / 2
    and turn.at == if lane % 2 == 0 { segment.to } else { segment.from }
}

// Returns one detour for each pair of points that are within `max_distance`, and whose drive in
// either direction is over `max_drive`. The longest come first. A trapped point is left to its
// pocket.
pub fn find_detours(
  map: StreetMap,
  roads: Roads,
  access: Access,
  max_distance: Int,
  max_drive: Int,
) -> List<Detour> {
  proved require identical(roads.network, map.network)
  claim every detour in result { is_detour(map, detour, max_distance, max_drive) }
  claim every detour in result { names_real_signs(map.network, detour, max_drive) }

  pickups = map.pickups.filter(pickup => not access.is_trapped(pickup.place.segment))
  points = pickups.map(pickup => map.position(:along(pickup.place)))
  dots = points.map(point => Line { start: point, end: point })
  index = LineIndex(dots)
  var detours = List<Detour>(), router = Router(roads)
  for first, dot in dots {
    for second in index.near(dot, max_distance) {
      distance = points[first].distance_to(points[second])
      if second <= first or distance > max_distance { continue }
      detour = detour_between(edit router, pickups[first], pickups[second], distance)
      if detour.drives.there > max_drive { detours.push(detour) }
    }
  }

  detours.sort_by(detour => -detour.drives.there)
  add_obstacles(edit detours, map.network, max_drive)
  detours
}

// Returns the detour that two points make, if their drives turn out to be long enough.
fn detour_between(edit router: Router, one: Pickup, other: Pickup, distance: Int) -> Detour {
  claim identical(router.roads, old router.roads) and result.distance == distance
  claim result.obstacles.is_empty()
  claim (result.from, result.to) == (one, other) or (result.from, result.to) == (other, one)
  claim is_drive(router.roads.network, result.from.place, result.to.place, result.route())
  claim result.drives.back <= result.drives.there
    and has_drive_within(
      router.roads.network, result.to.place, result.from.place, result.drives.back,
    )

  there = router.shortest(one.place, other.place) else panic("the main network links them")
  back = router.shortest(other.place, one.place) else panic("the main network links them")
  drives = Drives { there: there.length, back: back.length }
  if drives.back > drives.there {
    Detour { from: other, to: one, distance, drives: drives.reversed(), lanes: back.lanes }
  } else {
    Detour { from: one, to: other, distance, drives, lanes: there.lanes }
  }
}

// Finds the route that a car would take if there were no signs, and the signs that it would break.
fn add_obstacles(edit detours: [Detour], network: Network, max_drive: Int) {
  proved require every detour in detours { detour.obstacles.is_empty() }
  claim every detour in detours { names_real_signs(network, detour, max_drive) }
  claim every index, detour in detours {
    detour == Detour { ..(old detours)[index], obstacles: detour.obstacles }
  }

  segments = network.segments.map(segment => Segment { ..segment, is_one_way: false })
  unsigned = Roads(Network { ..network, segments, bans: Set() })
  var router = Router(unsigned)
  for edit detour in detours {
    short_way = router.shortest(detour.from.place, detour.to.place)
      else panic("taking signs away closes no road")
    if short_way.length <= max_drive { detour.obstacles = obstacles_on(network, short_way) }
  }
}

fn obstacles_on(network: Network, route: Route) -> List<Obstacle> {
  proved require every lane in route.lanes { 0 <= lane < 2 * network.segments.size }
  claim every sign: Obstacle { result.has(sign) == breaks(network, route.lanes, sign) }

  var obstacles = List<Obstacle>()
  for index, lane in route.lanes {
    // The proof can be found without these, but only by a search that sometimes runs out of time.
    invariant every id: SegmentId {
      obstacles.has(:one_way(id)) == breaks(network, route.lanes[..index], :one_way(id))
    }

    invariant every ban: Ban {
      obstacles.has(:banned(ban))
        == (network.bans.has(ban) and any next in 1..min(index + 1, route.lanes.size) {
          is_turn(network, route.lanes[next - 1], route.lanes[next], ban)
        })
    }

    if not is_open(network, lane) { obstacles.push(:one_way(segment_of(lane))) }
    next = route.lanes.get(index + 1) else break
    turn = Ban { from: segment_of(lane), onto: segment_of(next), at: end_of(network, lane) }
    if network.bans.has(turn) { obstacles.push(:banned(turn)) }
  }

  obstacles
}
