// Finds the roads that are close together only because one passes over the other. A bridge's
// approach is usually on the same level as the road below, so levels alone can't tell.
import graph
import ./line_index { LineIndex }
import ./network { SegmentId }
import ./roads { Roads }
import ./street_map { StreetMap }

// A segment of each of two roads.
type Pair = (SegmentId, SegmentId)

pub type Overpasses { pairs: Set<Pair> }

// It starts where two segments on different levels cross or touch, and follows both roads for as
// long as they stay within `max_gap` of each other. `index` holds the line of every segment.
pub fn Overpasses.new(map: StreetMap, roads: Roads, index: LineIndex, max_gap: Int) -> Overpasses {
  var crossings = List<Pair>()
  for id, segment in map.network.segments {
    if segment.level == 0 { continue }  // At least one of the two isn't on the ground.
    for other in index.near(map.line(id), 0) {
      if is_overpass(map, id, other) { crossings.push((id, other)) }
    }
  }

  follow(map, roads, crossings, max_gap)
}

// The same, but only where one of `segments` passes over or under a segment that isn't among them.
// With a wide `max_gap`, following every bridge would pair up much of the map.
pub fn Overpasses.around(
  map: StreetMap,
  roads: Roads,
  index: LineIndex,
  segments: [SegmentId],
  max_gap: Int,
) -> Overpasses {
  own = Set.of(segments)
  var crossings = List<Pair>()
  for id in segments {
    for other in index.near(map.line(id), 0) {
      if not own.has(other) and is_overpass(map, id, other) { crossings.push((id, other)) }
    }
  }

  follow(map, roads, crossings, max_gap)
}

fn follow(map: StreetMap, roads: Roads, crossings: [Pair], max_gap: Int) -> Overpasses {
  pairs = graph.reachable(crossings, ((one, other)) => {
    // Once the two roads have met, they'd stay together over the whole map.
    if share_a_junction(map, one, other) { return [] }
    next_beside(map, roads, one, other, max_gap).map(next => (next, other))
      + next_beside(map, roads, other, one, max_gap).map(next => (one, next))
  })

  Overpasses { pairs }
}

// Whether any of the first segments is on its way over or under any of the second.
pub fn Overpasses.separate(self, first: [SegmentId], second: [SegmentId]) -> Bool {
  first.any(one => second.any(other => @pairs.has((one, other)) or @pairs.has((other, one))))
}

fn is_overpass(map: StreetMap, one: SegmentId, other: SegmentId) -> Bool {
  map.network.segments[one].level != map.network.segments[other].level
    and not share_a_junction(map, one, other)
    and map.line(one).meets(map.line(other))
}

pub fn share_a_junction(map: StreetMap, one: SegmentId, other: SegmentId) -> Bool {
  segment = map.network.segments[one]
  [segment.from, segment.to].any(end => map.network.segments[other].ends_at(end))
}

// Returns the segments at each end of `own` that's within `max_gap` of `other`.
fn next_beside(
  map: StreetMap,
  roads: Roads,
  own: SegmentId,
  other: SegmentId,
  max_gap: Int,
) -> List<SegmentId> {
  segment = map.network.segments[own]
  [segment.from, segment.to]
    .filter(end => map.line(other).distance_to(map.junctions[end].position) <= max_gap)
    .flat_map(end => roads.segments_at(end))
}
