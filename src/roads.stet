// The rules of the road: which lanes a car may drive, and which it may turn into from each.
import graph { Graph }
import ./network { Ban, JunctionId, Network, SegmentId, Spot }

// A lane is a segment in one direction. Reachability is worked out on lanes and not on junctions,
// because where a car may go next depends on how it arrived. Every segment has two, and the
// backward lane of a one-way segment is closed.
pub type Lane = Int

pub fn lanes_of(segment: SegmentId) -> [Lane; 2] { [2 * segment, 2 * segment + 1] }

pub fn segment_of(lane: Lane) -> SegmentId { lane / 2 }

pub fn is_forward(lane: Lane) -> Bool { lane % 2 == 0 }

pub fn opposite(lane: Lane) -> Lane {
  if is_forward(lane) { lane + 1 } else { lane - 1 }
}

// A network, with its legal turns worked out.
pub type Roads {
  pub readonly network: Network,
  pub readonly turns: Graph,  // from each lane to those that may follow it
  starting: Graph,            // from each junction to the lanes that start there, open or closed
}
  claim lists_starts(@starting, @network)
  claim @turns.node_count == 2 * @network.segments.size

  // A car can make every legal turn, and no other.
  claim every lane in 0..@turns.node_count {
    every next in @turns.successors(lane) { is_legal_turn(@network, lane, next) }
  }
  claim every lane in 0..@turns.node_count {
    every next in 0..@turns.node_count {
      if is_legal_turn(@network, lane, next) { @turns.successors(lane).has(u32.wrap(next)) }
    }
  }

// Whether a car may drive one lane and then the other. It's written from the rules, and shares no
// helper with the code.
pub spec fn is_legal_turn(network: Network, lane: Int, next: Int) -> Bool {
  first = network.segments.get(lane / 2) else return false
  second = network.segments.get(next / 2) else return false
  at = if lane % 2 == 0 { first.to } else { first.from }
  meets = at == if next % 2 == 0 { second.from } else { second.to }
  is_wrong_way = (first.is_one_way and lane % 2 == 1) or (second.is_one_way and next % 2 == 1)
  is_banned = network.bans.has(Ban { from: lane / 2, onto: next / 2, at })
  is_only_road = every id, other in network.segments {
    id == lane / 2 or (other.from != at and other.to != at)
  }

  meets and not is_wrong_way and not is_banned and (lane / 2 != next / 2 or is_only_road)
}

// Whether the spot is a junction that just one segment names.
pub spec fn is_dead_end_in(network: Network, spot: Spot) -> Bool {
  :junction(at) = spot else return false
  any only in 0..network.segments.size {
    every id, segment in network.segments {
      (segment.from == at or segment.to == at) == (id == only)
    }
  }
}

// Whether `starting` leads from each junction to just the lanes that start there.
spec fn lists_starts(starting: Graph, network: Network) -> Bool {
  2 * network.segments.size <= starting.node_count
    and every lane in 0..2 * network.segments.size {
      start_of(network, lane) < starting.node_count
        and starting.successors(start_of(network, lane)).has(u32.wrap(lane))
    }
    and every at in 0..starting.node_count {
      every lane in starting.successors(at) {
        Int(lane) < 2 * network.segments.size and start_of(network, lane) == at
      }
    }
}

pub fn Roads.new(take network: Network) -> Roads {
  claim identical(result.network, old network)

  lane_count = 2 * network.segments.size
  starts = List.filled_by(lane_count, lane => (Int(start_of(network, lane)), lane))

  // This graph's sources are junctions and its targets are lanes, so it needs room for either.
  starting = Graph.from_edges(max(network.junction_count, lane_count), starts)
    else panic("a segment's ends are junctions, and a map has under 2^29 segments")
  turns = Graph.from_edges(lane_count, legal_turns(network, starting))
    else panic("a turn is between lanes, and a map has under 2^30 turns")
  Roads { network, turns, starting }
}

// The lanes that lead away from a spot, including the closed ones.
pub fn Roads.lanes_from(self, spot: Spot) -> List<Lane> {
  match spot {
    :junction(id) => @starting.successors(id).map(lane => Int(lane))
    :along(place) => copy lanes_of(place.segment)[..]
  }
}

pub fn Roads.lanes_to(self, spot: Spot) -> List<Lane> { @lanes_from(spot).map(opposite) }

// The lanes that start where this one does. Only their opposites can turn into it.
pub fn Roads.lanes_beside(self, lane: Lane) -> [u32] {
  proved require 0 <= lane < @turns.node_count
  claim every other in result { other < @turns.node_count }
  claim every earlier in 0..@turns.node_count {
    if is_legal_turn(@network, earlier, lane) { result.has(u32.wrap(opposite(earlier))) }
  }

  @starting.successors(start_of(@network, lane))
}

pub fn Roads.segments_at(self, junction: JunctionId) -> List<SegmentId> {
  claim every id, segment in @network.segments {
    if segment.ends_at(junction) { result.has(id) }
  }

  claim every id in result {
    id < @network.segments.size and @network.segments[id].ends_at(junction)
  }

  lanes = @starting.successors(junction)
  proof finds_both_ends(@starting, @network, junction)
  lanes.map(lane => segment_of(lane))
}

pub fn Roads.is_dead_end(self, spot: Spot) -> Bool {
  claim result == is_dead_end_in(@network, spot)

  spot is :junction(at) and has_one_segment(@network, @starting, at)
}

pub fn is_open(network: Network, lane: Lane) -> Bool {
  is_forward(lane) or not network.segments[segment_of(lane)].is_one_way
}

pub fn start_of(network: Network, lane: Lane) -> JunctionId {
  segment = network.segments[segment_of(lane)]
  if is_forward(lane) { segment.from } else { segment.to }
}

pub fn end_of(network: Network, lane: Lane) -> JunctionId { start_of(network, opposite(lane)) }

fn legal_turns(network: Network, starting: Graph) -> List<(Lane, Lane)> {
  proved require lists_starts(starting, network)
  claim every turn in result { is_legal_turn(network, turn.0, turn.1) }
  claim every lane in 0..2 * network.segments.size {
    every next in 0..2 * network.segments.size {
      if is_legal_turn(network, lane, next) { result.has((lane, next)) }
    }
  }

  // Few segments have a ban, and looking one up for every turn would slow each trial down.
  var has_bans = List.filled(network.segments.size, false)
  for ban in network.bans { has_bans[ban.from] = true }

  var turns = List<(Lane, Lane)>()
  for lane in 0..2 * network.segments.size {
    add_turns_from(edit turns, network, starting, lane, has_bans[segment_of(lane)])
  }

  turns
}

fn add_turns_from(
  edit turns: List<(Lane, Lane)>,
  network: Network,
  starting: Graph,
  lane: Lane,
  has_bans: Bool,
) {
  proved require lists_starts(starting, network), 0 <= lane < 2 * network.segments.size
  proved require has_bans or every ban in network.bans { ban.from != lane / 2 }
  claim every turn in old turns { turns.has(turn) }
  claim every turn in turns {
    (old turns).has(turn) or is_legal_turn(network, turn.0, turn.1)
  }

  claim every next in 0..2 * network.segments.size {
    if is_legal_turn(network, lane, next) { turns.has((lane, next)) }
  }

  choices = starting.successors(end_of(network, lane))
  prove every next in 0..2 * network.segments.size {
    if is_legal_turn(network, lane, next) { choices.has(u32.wrap(next)) }
  }

  for index, next in choices {
    invariant every done in choices[..index] {
      if is_legal_turn(network, lane, done) { turns.has((lane, Int(done))) }
    }

    if may_turn(network, starting, lane, next, has_bans) { turns.push((lane, next)) }
  }
}

// `next` starts where `lane` ends.
fn may_turn(network: Network, starting: Graph, lane: Lane, next: Lane, has_bans: Bool) -> Bool {
  proved require lists_starts(starting, network)
  proved require 0 <= lane < 2 * network.segments.size, 0 <= next < 2 * network.segments.size
  proved require start_of(network, next) == end_of(network, lane)
  proved require has_bans or every ban in network.bans { ban.from != lane / 2 }
  claim result == is_legal_turn(network, lane, next)

  at = end_of(network, lane)
  if not is_open(network, lane) or not is_open(network, next) { return false }

  // If cars could turn round anywhere, most banned turns could be undone at the next junction, and
  // the traps that they cause would be missed.
  if next == opposite(lane) and not has_one_segment(network, starting, at) { return false }

  not (has_bans and network.bans.has(Ban { from: segment_of(lane), onto: segment_of(next), at }))
}

// The test for a dead end. It isn't a method, since the turns need it before there are any Roads.
fn has_one_segment(network: Network, starting: Graph, at: JunctionId) -> Bool {
  proved require lists_starts(starting, network)
  claim result == is_dead_end_in(network, :junction(at))

  lanes = starting.successors(at)
  proof finds_both_ends(starting, network, at)
  only = segment_of(lanes.first() else return false)
  prove only < network.segments.size and network.segments[only].ends_at(at)
  lanes.all(lane => segment_of(lane) == only)
}

proof fn finds_both_ends(starting: Graph, network: Network, at: JunctionId) {
  require lists_starts(starting, network), at < starting.node_count
  claim every id, segment in network.segments {
    (segment.from != at or starting.successors(at).has(u32.wrap(2 * id)))
      and (segment.to != at or starting.successors(at).has(u32.wrap(2 * id + 1)))
  } by {
    prove start_of(network, 2 * id) == segment.from and start_of(network, 2 * id + 1) == segment.to
  }
}
