// Finds the shortest legal drive between two places.
import graph { Search, Step }
import ./network { JunctionId, Network, Place }
import ./roads { Lane, Roads, end_of, is_forward, is_legal_turn, is_open, lanes_of, segment_of }

// `lanes` begins with the one that the car sets off in, and ends with the one that it stops in.
pub data Route { length: Int, lanes: List<Lane> }

// A length for each direction between two places.
pub data Drives { there: Int, back: Int }

pub fn Drives.longer(self) -> Int { max(@there, @back) }

pub fn Drives.shorter(self) -> Int { min(@there, @back) }

pub fn Drives.reversed(self) -> Drives { Drives { there: @back, back: @there } }

pub fn Drives.are_within(self, limits: Drives) -> Bool {
  @there <= limits.there and @back <= limits.back
}

// Whether a car may drive the route from one place to the other, and it's as long as it says.
pub spec fn is_drive(network: Network, from: Place, to: Place, route: Route) -> Bool {
  opaque
  lanes = route.lanes
  first = lanes.first() else return false
  last = lanes.last() else return false
  start = network.segments.get(from.segment) else return false
  end = network.segments.get(to.segment) else return false
  behind = if first % 2 == 0 { from.offset } else { start.length - from.offset }
  beyond = if last % 2 == 0 { end.length - to.offset } else { to.offset }
  (every lane in lanes { 0 <= lane < 2 * network.segments.size })
    and (first / 2, last / 2) == (from.segment, to.segment)
    and not (start.is_one_way and first % 2 == 1)
    and (every index in 1..lanes.size { is_legal_turn(network, lanes[index - 1], lanes[index]) })
    and route.length == lanes.sum(lane => length_of(network, lane)) - behind - beyond
    and route.length >= 0
}

pub spec fn has_drive_within(network: Network, from: Place, to: Place, limit: Int) -> Bool {
  any route: Route { is_drive(network, from, to, route) and route.length <= limit }
}

spec fn length_of(network: Network, lane: Lane) -> Int {
  network.segments.get(lane / 2)?.length else 0
}

// It keeps its memory between searches, so that a short one is quick on a large map. A lane's cost
// in the search is the distance to its start.
pub type Router { pub readonly roads: read Roads, search: Search }

pub fn Router.new(roads: Roads) -> Router {
  Router { roads, search: Search(roads.turns.node_count) }
}

// The car may set off and arrive in any direction that's open.
pub fn Router.shortest(edit self, from: Place, to: Place) -> Route? {
  claim identical(@roads, old @roads)
  claim if result is some(route) { is_drive(@roads.network, from, to, route) }

  // Lengths are rounded down, so a way round can be a few centimetres shorter than a straight one.
  straight = straight_route(@roads.network, from, to)
  route = try (@turning_route(from, to, straight?.length else Int.max_value()) else straight)

  // The library's search isn't proved.
  if not can_drive(@roads, from, to, route) { panic("a route only makes legal turns") }
  route
}

// Returns the shortest drives each way between two places that aren't trapped.
pub fn Router.drives(edit self, from: Place, to: Place) -> Drives {
  claim identical(@roads, old @roads)
  claim has_drive_within(@roads.network, from, to, result.there)
  claim has_drive_within(@roads.network, to, from, result.back)

  there = @shortest(from, to) else panic("the main network links them")
  back = @shortest(to, from) else panic("the main network links them")
  Drives { there: there.length, back: back.length }
}

pub fn Router.longer_drive(edit self, from: Place, to: Place) -> Int {
  claim identical(@roads, old @roads)
  claim has_drive_within(@roads.network, from, to, result)
  claim has_drive_within(@roads.network, to, from, result)

  @drives(from, to).longer()
}

fn can_drive(roads: Roads, from: Place, to: Place, route: Route) -> Bool {
  claim if result { is_drive(roads.network, from, to, route) }

  (network, lanes) = (roads.network, route.lanes)
  if lanes.is_empty() or lanes.any(lane => not (0 <= lane < roads.turns.node_count)) {
    return false
  }

  (first, last) = (lanes[0], lanes[lanes.size - 1])
  if segment_of(first) != from.segment or segment_of(last) != to.segment { return false }
  whole = lanes.sum(lane => network.segments[segment_of(lane)].length)
  length = whole - distance_into(network, first, from) - distance_left(network, last, to)
  is_open(network, first)
    and route.length == length
    and length >= 0
    and every index in 1..lanes.size {
      roads.turns.successors(lanes[index - 1]).any(next => next == lanes[index])
    }
}

fn straight_route(network: Network, from: Place, to: Place) -> Route? {
  for lane in open_lanes(network, from) {
    length = distance_into(network, lane, to) - distance_into(network, lane, from)
    if from.segment == to.segment and length >= 0 { return Route { length, lanes: [lane] } }
  }

  none
}

// Returns the shortest route that makes a turn, if it's shorter than `limit`.
fn Router.turning_route(edit self, from: Place, to: Place, limit: Int) -> Route? {
  network = @roads.network
  @set_off(from)
  var last_lane: Lane? = none, length = limit
  while @search.next() is some((lane, cost)) and cost < length {
    if segment_of(lane) == to.segment and cost + distance_into(network, lane, to) < length {
      length = cost + distance_into(network, lane, to)
      last_lane = lane
    }

    @drive_along(lane)
  }

  path = @search.paths.path(try last_lane) else panic("the search has reached that lane")
  lanes = path.nodes.map(lane => Int(lane))
  Route { length, lanes: [@first_lane(from, lanes[0])] + lanes }
}

// Returns the length of the shortest drive to each junction that's no further than `limit`.
pub fn Router.junctions_within(edit self, from: Place, limit: Int) -> Map<JunctionId, Int> {
  network = @roads.network
  var arrivals = open_lanes(network, from).map(lane => (lane, distance_left(network, lane, from)))
  @set_off(from)
  while @search.next() is some((lane, cost)) and cost <= limit {
    arrivals.push((lane, cost + network.segments[segment_of(lane)].length))
    @drive_along(lane)
  }

  var distances = Map<JunctionId, Int>()
  for (lane, distance) in arrivals {
    if distance > limit { continue }
    edit shortest = distances.get_or_insert(end_of(network, lane), distance)
    shortest = min(shortest, distance)
  }

  distances
}

fn Router.set_off(edit self, from: Place) {
  var starts = List<Step>()
  for lane in open_lanes(@roads.network, from) {
    cost = u32(distance_left(@roads.network, lane, from))
    for next in @roads.turns.successors(lane) { starts.push(Step { to: next, cost }) }
  }

  // allow(slow-guard): There are only as many starts as turns from one segment.
  @search.start(starts)
}

fn Router.drive_along(edit self, lane: Lane) {
  cost = u32(@roads.network.segments[segment_of(lane)].length)
  for next in @roads.turns.successors(lane) { _ = @search.relax(Step { to: next, cost }) }
}

// A segment's two lanes end at different junctions, so only one of them leads to `second`.
fn Router.first_lane(self, from: Place, second: Lane) -> Lane {
  lanes_of(from.segment).first_where(lane => @roads.turns.successors(lane).has(u32(second)))
    else panic("a route starts with a turn from its first segment")
}

fn open_lanes(network: Network, place: Place) -> List<Lane> {
  lanes_of(place.segment).filter(lane => is_open(network, lane))
}

// The distance from a lane's start to a place on it.
fn distance_into(network: Network, lane: Lane, place: Place) -> Int {
  if is_forward(lane) {
    place.offset
  } else {
    network.segments[place.segment].length - place.offset
  }
}

// The distance from a place on a lane to its end.
fn distance_left(network: Network, lane: Lane, place: Place) -> Int {
  network.segments[place.segment].length - distance_into(network, lane, place)
}
