// Finds the shortest legal drive between two places.
import graph { Search, Step }
import ./network { JunctionId, Network, Place }
import ./roads { Lane, Roads, end_of, is_forward, is_open, lanes_of, segment_of }

// `lanes` begins with the one that the car sets off in, and ends with the one that it stops in.
pub data Route { length: Int, lanes: List<Lane> }

// It keeps its memory between searches, so that a short one is quick on a large map. A lane's cost
// in the search is the distance to its start.
pub type Router { roads: read Roads, search: Search }

pub fn Router.new(roads: Roads) -> Router {
  Router { roads, search: Search(roads.turns.node_count) }
}

// The car may set off and arrive in any direction that's open.
pub fn Router.shortest(edit self, from: Place, to: Place) -> Route? {
  // Lengths are rounded down, so a way round can be a few centimetres shorter than a straight one.
  straight = straight_route(@roads.network, from, to)
  @turning_route(from, to, straight?.length else Int.max_value()) else straight
}

fn straight_route(network: Network, from: Place, to: Place) -> Route? {
  for lane in open_lanes(network, from) {
    length = distance_into(network, lane, to) - distance_into(network, lane, from)
    if from.segment == to.segment and length >= 0 { return Route { length, lanes: [lane] } }
  }

  none
}

// Returns the shortest route that makes a turn, if it's shorter than `limit`.
fn Router.turning_route(edit self, from: Place, to: Place, limit: Int) -> Route? {
  network = @roads.network
  @set_off(from)
  var last_lane: Lane? = none, length = limit
  while @search.next() is some((lane, cost)) and cost < length {
    if segment_of(lane) == to.segment and cost + distance_into(network, lane, to) < length {
      length = cost + distance_into(network, lane, to)
      last_lane = lane
    }

    @drive_along(lane)
  }

  path = @search.paths.path(try last_lane) else panic("the search has reached that lane")
  lanes = path.nodes.map(lane => Int(lane))
  Route { length, lanes: [@first_lane(from, lanes[0])] + lanes }
}

// Returns the length of the shortest drive to each junction that's no further than `limit`.
pub fn Router.junctions_within(edit self, from: Place, limit: Int) -> Map<JunctionId, Int> {
  network = @roads.network
  var arrivals = open_lanes(network, from).map(lane => (lane, distance_left(network, lane, from)))
  @set_off(from)
  while @search.next() is some((lane, cost)) and cost <= limit {
    arrivals.push((lane, cost + network.segments[segment_of(lane)].length))
    @drive_along(lane)
  }

  var distances = Map<JunctionId, Int>()
  for (lane, distance) in arrivals {
    if distance > limit { continue }
    edit shortest = distances.get_or_insert(end_of(network, lane), distance)
    shortest = min(shortest, distance)
  }

  distances
}

fn Router.set_off(edit self, from: Place) {
  var starts = List<Step>()
  for lane in open_lanes(@roads.network, from) {
    cost = u32(distance_left(@roads.network, lane, from))
    for next in @roads.turns.successors(lane) { starts.push(Step { to: next, cost }) }
  }

  // allow(slow-guard): There are only as many starts as turns from one segment.
  @search.start(starts)
}

fn Router.drive_along(edit self, lane: Lane) {
  cost = u32(@roads.network.segments[segment_of(lane)].length)
  for next in @roads.turns.successors(lane) { _ = @search.relax(Step { to: next, cost }) }
}

// A segment's two lanes end at different junctions, so only one of them leads to `second`.
fn Router.first_lane(self, from: Place, second: Lane) -> Lane {
  lanes_of(from.segment).first_where(lane => @roads.turns.successors(lane).has(u32(second)))
    else panic("a route starts with a turn from its first segment")
}

fn open_lanes(network: Network, place: Place) -> List<Lane> {
  lanes_of(place.segment).filter(lane => is_open(network, lane))
}

// The distance from a lane's start to a place on it.
fn distance_into(network: Network, lane: Lane, place: Place) -> Int {
  if is_forward(lane) {
    place.offset
  } else {
    network.segments[place.segment].length - place.offset
  }
}

// The distance from a place on a lane to its end.
fn distance_left(network: Network, lane: Lane, place: Place) -> Int {
  network.segments[place.segment].length - distance_into(network, lane, place)
}
