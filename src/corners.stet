// Tells a missing join from one that would only cut a corner between roads that already meet.
import ./changes { Change }
import ./network { JunctionId, Network, Segment, Spot }

// Whether the change joins two places that the roads already link closely, whatever their signs and
// levels. It's written from the rules, and shares no helper with the code.
pub spec fn is_corner_cut(network: Network, change: Change, max_gap: Int) -> Bool {
  opaque
  :join(join) = change else return false
  has_dead_end = is_dead_end(network, join.first) or is_dead_end(network, join.second)
  limit = if has_dead_end { 2 * max_gap } else { 20 * max_gap }
  join.gap != 0 and any way: Way {
    is_way(network, way.start, way.segments, way.end)
      and distance_to_end(network, join.first, way.start) is some(before)
      and distance_to_end(network, join.second, way.end) is some(after)
      and before + way.segments.sum(segment => segment.length) + after <= limit
  }
}

spec data Way { start: JunctionId, segments: List<Segment>, end: JunctionId }

// Whether the segments lead from one junction to the other, each taken in either direction.
spec fn is_way(network: Network, start: JunctionId, segments: [Segment], end: JunctionId) -> Bool {
  last = segments.last() else return start == end
  earlier = segments[..segments.size - 1]
  network.segments.has(last)
    and ((last.to == end and is_way(network, start, earlier, last.from))
      or (last.from == end and is_way(network, start, earlier, last.to)))
}

// How far a spot is from a junction, if it's that junction or on a segment that ends there.
spec fn distance_to_end(network: Network, spot: Spot, end: JunctionId) -> Int? {
  match spot {
    :junction(at) => if at == end { 0 } else { none }
    :along(place) => {
      segment = try network.segments.get(place.segment)
      if not (0 <= place.offset <= segment.length) { return none }
      if end == segment.from { return place.offset }
      if end == segment.to { segment.length - place.offset } else { none }
    }
  }
}

// Whether the spot is a junction that just one segment names.
spec fn is_dead_end(network: Network, spot: Spot) -> Bool {
  :junction(at) = spot else return false
  any only in 0..network.segments.size {
    every id, segment in network.segments {
      (segment.from == at or segment.to == at) == (id == only)
    }
  }
}
