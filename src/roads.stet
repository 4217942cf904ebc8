// The rules of the road: which lanes a car may drive, and which it may turn into from each.
import graph { Graph }
import ./network { Ban, JunctionId, Network, SegmentId, Spot }

// A lane is a segment in one direction. Reachability is worked out on lanes and not on junctions,
// because where a car may go next depends on how it arrived. Every segment has two, and the
// backward lane of a one-way segment is closed.
pub type Lane = Int

pub fn lanes_of(segment: SegmentId) -> [Lane; 2] { [2 * segment, 2 * segment + 1] }

pub fn segment_of(lane: Lane) -> SegmentId { lane / 2 }

pub fn is_forward(lane: Lane) -> Bool { lane % 2 == 0 }

pub fn opposite(lane: Lane) -> Lane {
  if is_forward(lane) { lane + 1 } else { lane - 1 }
}

// A network, with its legal turns worked out.
pub type Roads {
  pub readonly network: Network,
  pub readonly turns: Graph,  // from each lane to those that may follow it
  starting: Graph,            // from each junction to the lanes that start there, open or closed
}

pub fn Roads.new(take network: Network) -> Roads {
  lane_count = 2 * network.segments.size
  starts = List.filled_by(lane_count, lane => (Int(start_of(network, lane)), lane))

  // This graph's sources are junctions and its targets are lanes, so it needs room for either.
  starting = Graph.from_edges(max(network.junction_count, lane_count), starts)
    else panic("a segment's ends are junctions, and a map has under 2^29 segments")
  turns = Graph.from_edges(lane_count, legal_turns(network, starting))
    else panic("a turn is between lanes, and a map has under 2^30 turns")
  Roads { network, turns, starting }
}

// The lanes that lead away from a spot, including the closed ones.
pub fn Roads.lanes_from(self, spot: Spot) -> List<Lane> {
  match spot {
    :junction(id) => @starting.successors(id).map(lane => Int(lane))
    :along(place) => copy lanes_of(place.segment)[..]
  }
}

pub fn Roads.lanes_to(self, spot: Spot) -> List<Lane> { @lanes_from(spot).map(opposite) }

pub fn Roads.segments_at(self, junction: JunctionId) -> List<SegmentId> {
  @starting.successors(junction).map(lane => segment_of(lane))
}

pub fn is_open(network: Network, lane: Lane) -> Bool {
  is_forward(lane) or not network.segments[segment_of(lane)].is_one_way
}

pub fn start_of(network: Network, lane: Lane) -> JunctionId {
  segment = network.segments[segment_of(lane)]
  if is_forward(lane) { segment.from } else { segment.to }
}

pub fn end_of(network: Network, lane: Lane) -> JunctionId { start_of(network, opposite(lane)) }

fn legal_turns(network: Network, starting: Graph) -> List<(Lane, Lane)> {
  var turns = List<(Lane, Lane)>()
  for lane in 0..2 * network.segments.size {
    if not is_open(network, lane) { continue }
    at = end_of(network, lane)
    choices = starting.successors(at)
    is_dead_end = choices.all(next => Int(next) == opposite(lane))
    for choice in choices {
      next = Int(choice)
      if not is_open(network, next) { continue }
      if next == opposite(lane) and not is_dead_end { continue }
      if network.bans.has(Ban { from: segment_of(lane), onto: segment_of(next), at }) { continue }
      turns.push((lane, next))
    }
  }

  turns
}
