// Measures the ways between places along the segments, on any level, ignoring one-way signs and
// bans.
import ./network { JunctionId, Network, Place, Segment, SegmentId, Spot }
import ./roads { Roads }

// It's written from the rules, and shares no helper with the code.
pub spec fn has_way_within(network: Network, from: Spot, to: Spot, limit: Int) -> Bool {
  opaque
  is_along_one_segment = from is :along(start)
    and to is :along(end)
    and start.segment == end.segment
    and -limit <= end.offset - start.offset <= limit
  is_along_one_segment or any way: Way {
    is_way(network, way.start, way.segments, way.end)
      and distance_to_end(network, from, way.start) is some(before)
      and distance_to_end(network, to, way.end) is some(after)
      and before + way.segments.sum(segment => segment.length) + after <= limit
  }
}

spec data Way { start: JunctionId, segments: List<Segment>, end: JunctionId }

// Whether the segments lead from one junction to the other, each taken in either direction.
spec fn is_way(network: Network, start: JunctionId, segments: [Segment], end: JunctionId) -> Bool {
  last = segments.last() else return start == end
  earlier = segments[..segments.size - 1]
  network.segments.has(last)
    and ((last.to == end and is_way(network, start, earlier, last.from))
      or (last.from == end and is_way(network, start, earlier, last.to)))
}

// How far a spot is from a junction, if it's that junction or on a segment that ends there.
spec fn distance_to_end(network: Network, spot: Spot, end: JunctionId) -> Int? {
  match spot {
    :junction(at) => if at == end { 0 } else { none }
    :along(place) => {
      segment = try network.segments.get(place.segment)
      if not (0 <= place.offset <= segment.length) { return none }
      if end == segment.from { return place.offset }
      if end == segment.to { segment.length - place.offset } else { none }
    }
  }
}

// The shortest ways from one spot, as far as a limit.
pub type Ways {
  pub readonly roads: read Roads,
  pub readonly from: Spot,
  pub readonly limit: Int,
  distances: Map<JunctionId, Int>,
}
  claim every way: Way {
    if is_way(@roads.network, way.start, way.segments, way.end)
        and distance_to_end(@roads.network, @from, way.start) is some(before) {
      is_known(@distances, way.end, before + way.segments.sum(segment => segment.length), @limit)
    }
  }

pub fn Ways.new(roads: Roads, from: Spot, limit: Int) -> Ways {
  claim identical(result.roads, roads) and result.from == from and result.limit == limit

  distances = junctions_within(roads, from, limit)
  prove every way: Way {
    if is_way(roads.network, way.start, way.segments, way.end)
        and distance_to_end(roads.network, from, way.start) is some(before) {
      is_known(distances, way.end, before + way.segments.sum(segment => segment.length), limit)
    }
  } by {
    covers_way(
      roads.network,
      distances,
      limit,
      way.start,
      way.segments,
      way.end,
      distance_to_end(roads.network, from, way.start) else 0,
    )
  }

  Ways { roads, from, limit, distances }
}

// Returns the length of the shortest way to a spot. If that's over the limit, it may return a
// longer one, or none.
pub fn Ways.length_to(self, to: Spot) -> Int? {
  claim every length: Int {
    if length <= @limit and has_way_within(@roads.network, @from, to, length) {
      result is some(shortest) and shortest <= length
    }
  }

  var lengths =
    ends_of(@roads.network, to).filter_map(end => (try @distances.get(end.junction)) + end.distance)
  if @from is :along(start) and to is :along(end) and start.segment == end.segment {
    lengths.push((end.offset - start.offset).abs())
  }

  lengths.min()
}

// Returns every segment that has a place within the limit.
pub fn Ways.segments(self) -> Set<SegmentId> {
  claim every place: Place {
    every length: Int {
      if length <= @limit and has_way_within(@roads.network, @from, :along(place), length) {
        result.has(place.segment)
      }
    }
  }

  var segments = Set<SegmentId>()
  if @from is :along(place) { segments.add(place.segment) }
  for junction, _ in @distances { segments.extend(@roads.segments_at(junction)) }
  segments
}

// A junction, and how far it is by road from some spot.
data Arrival { junction: JunctionId, distance: Int }

fn ends_of(network: Network, spot: Spot) -> List<Arrival> {
  match spot {
    :junction(junction) => [Arrival { junction, distance: 0 }]
    :along(place) => {
      segment = network.segments[place.segment]
      [
        Arrival { junction: segment.from, distance: place.offset },
        Arrival { junction: segment.to, distance: segment.length - place.offset },
      ]
    }
  }
}

// Returns the length of the shortest way to each junction that's no further than `limit`.
fn junctions_within(roads: Roads, from: Spot, limit: Int) -> Map<JunctionId, Int> {
  claim every end: JunctionId {
    if distance_to_end(roads.network, from, end) is some(distance) {
      is_known(result, end, distance, limit)
    }
  }

  claim is_settled(roads.network, result, limit)

  var distances = Map<JunctionId, Int>(), pending = Heap.of(ends_of(roads.network, from), is_nearer)
  while pending.pop(is_nearer) is some(next) {
    invariant every end: JunctionId {
      if distance_to_end(roads.network, from, end) is some(distance) {
        is_due(distances, pending.items(), end, distance, limit)
      }
    }

    invariant every at, distance in distances {
      every segment in roads.network.segments {
        (segment.from != at
            or is_due(distances, pending.items(), segment.to, distance + segment.length, limit))
          and (segment.to != at
            or is_due(distances, pending.items(), segment.from, distance + segment.length, limit))
      }
    }

    if next.distance > limit { continue }
    if distances.get(next.junction) is some(known) and known <= next.distance { continue }
    distances[next.junction] = next.distance
    add_neighbours(edit pending, roads, next)
  }

  distances
}

fn add_neighbours(edit pending: Heap<Arrival>, roads: Roads, here: Arrival) {
  claim every arrival in old pending.items() { pending.items().has(arrival) }
  claim every segment in roads.network.segments {
    (segment.from != here.junction
        or is_pending(pending.items(), segment.to, here.distance + segment.length))
      and (segment.to != here.junction
        or is_pending(pending.items(), segment.from, here.distance + segment.length))
  }

  for id in roads.segments_at(here.junction) {
    segment = roads.network.segments[id]
    junction = if segment.from == here.junction { segment.to } else { segment.from }
    pending.push(Arrival { junction, distance: here.distance + segment.length }, is_nearer)
  }
}

fn is_nearer(one: Arrival, other: Arrival) -> Bool { one.distance < other.distance }

// Whether the search has found a way to the junction that's as short as this one, or needn't.
spec fn is_known(distances: Map<JunctionId, Int>, at: JunctionId, length: Int, limit: Int) -> Bool {
  length > limit or (distances.get(at) is some(known) and known <= length)
}

// Whether it has found such a way, or has one waiting.
spec fn is_due(
  distances: Map<JunctionId, Int>,
  pending: [Arrival],
  at: JunctionId,
  length: Int,
  limit: Int,
) -> Bool {
  is_known(distances, at, length, limit) or is_pending(pending, at, length)
}

spec fn is_pending(pending: [Arrival], at: JunctionId, length: Int) -> Bool {
  any arrival in pending { arrival.junction == at and arrival.distance <= length }
}

// Whether going on by one more segment finds nothing new.
spec fn is_settled(network: Network, distances: Map<JunctionId, Int>, limit: Int) -> Bool {
  every at, distance in distances {
    every segment in network.segments {
      (segment.from != at or is_known(distances, segment.to, distance + segment.length, limit))
        and (segment.to != at
          or is_known(distances, segment.from, distance + segment.length, limit))
    }
  }
}

proof fn covers_way(
  network: Network,
  distances: Map<JunctionId, Int>,
  limit: Int,
  start: JunctionId,
  segments: [Segment],
  end: JunctionId,
  before: Int,
) {
  require is_settled(network, distances, limit), is_known(distances, start, before, limit)
  require is_way(network, start, segments, end)
  claim is_known(distances, end, before + segments.sum(segment => segment.length), limit)

  last = segments.last() else return
  previous = if last.to == end { last.from } else { last.to }
  covers_way(network, distances, limit, start, segments[..segments.size - 1], previous, before)
}
