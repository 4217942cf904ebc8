// Tells whether a join is too close to a bridge or a tunnel, where a map can't always say what's an
// approach. It may be by a loose end, have a short way over an overpass, or lie on the stretch
// where two roads stay close after one has passed over the other.
import graph
import ./changes { Change }
import ./geometry { Point }
import ./line_index { LineIndex }
import ./network { Place, Segment, SegmentId, Spot }
import ./roads { Roads, is_dead_end_in }
import ./street_map { StreetMap }
import ./ways { Ways, has_way_within }

// A way over a bridge is short if it's at most this many times the gap that's allowed.
const short_way_in_gaps = 20

// Whether the change is a join with an end that's close to a loose end on another level.
pub spec fn is_by_loose_end(map: StreetMap, change: Change, max_gap: Int) -> Bool {
  opaque
  :join(join) = change else return false
  any end: LooseEnd {
    end.is_on(map) and end.level != join.level and any spot in [join.first, join.second] {
      if map.position(spot) returns point { end.is_within(point, max(max_gap, join.gap)) }
    }
  }
}

// A dead end of a segment whose level isn't 0.
data LooseEnd { position: Point, level: Int }

spec fn LooseEnd.is_on(self, map: StreetMap) -> Bool {
  @level != 0 and any segment in map.network.segments { @is_dead_end_of(map, segment) }
}

spec fn LooseEnd.is_dead_end_of(self, map: StreetMap, segment: Segment) -> Bool {
  opaque
  segment.level == @level and any at in [segment.from, segment.to] {
    is_dead_end_in(map.network, :junction(at)) and map.junctions.get(at)?.position == @position
  }
}

// The distance is rounded down to the centimetre.
spec fn LooseEnd.is_within(self, point: Point, limit: Int) -> Bool {
  (dx, dy) = (@position.x - point.x, @position.y - point.y)
  limit >= 0 and dx * dx + dy * dy < (limit + 1) * (limit + 1)
}

// They're kept from west to east, so that a join is only compared with a strip of the map.
pub type LooseEnds { all: List<LooseEnd> }
  claim every later, end in @all {
    every other in @all[..later] { other.position.x <= end.position.x }
  }

pub spec fn LooseEnds.are_those_of(self, map: StreetMap) -> Bool {
  every end: LooseEnd {
    if end.is_on(map) { @all.has(end) }
  }
}

pub fn LooseEnds.new(map: StreetMap, roads: Roads) -> LooseEnds {
  proved require identical(roads.network, map.network)
  claim result.are_those_of(map)

  var all = List<LooseEnd>()
  for segment in map.network.segments {
    if segment.level != 0 { all.append(dead_ends_of(map, roads, segment)) }
  }

  LooseEnds { all: all.sorted_by(end => end.position.x) }
}

fn dead_ends_of(map: StreetMap, roads: Roads, segment: Segment) -> List<LooseEnd> {
  proved require identical(roads.network, map.network)
  claim every end: LooseEnd {
    if end.is_dead_end_of(map, segment) { result.has(end) }
  }

  [segment.from, segment.to]
    .filter(at => roads.is_dead_end(:junction(at)))
    .map(at => LooseEnd { position: map.junctions[at].position, level: segment.level })
}

pub fn LooseEnds.are_near(self, map: StreetMap, change: Change, max_gap: Int) -> Bool {
  proved require @are_those_of(map)
  claim if is_by_loose_end(map, change, max_gap) { result }

  :join(join) = change else return false
  limit = max(max_gap, join.gap)
  @any_within(map.position(join.first), limit, join.level)
    or @any_within(map.position(join.second), limit, join.level)
}

fn LooseEnds.any_within(self, point: Point, limit: Int, own_level: Int) -> Bool {
  claim every end in @all {
    if end.level != own_level and end.is_within(point, limit) { result }
  }

  (west, east) = (point.x - limit, point.x + limit)
  first = @all.partition_point(end => end.position.x < west)
  last = @all.partition_point(end => end.position.x <= east)
  @all[first..last].any(end => end.level != own_level and point.distance_to(end.position) <= limit)
}

// Whether the change is a join whose ends would be closely linked, if a car could change level at
// one place where a segment passes over another.
pub spec fn is_by_overpass(map: StreetMap, change: Change, max_gap: Int) -> Bool {
  opaque
  :join(join) = change else return false
  any way: WayOver { way.links(map, join.first, join.second, 20 * max_gap) }
}

// Where a way changes level, on each of the two segments, and its length on either side of that.
spec data WayOver { off: Place, onto: Place, before: u64, after: u64 }

spec fn WayOver.links(self, map: StreetMap, from: Spot, to: Spot, limit: Int) -> Bool {
  has_way_within(map.network, from, :along(@off), @before)
    and has_way_within(map.network, to, :along(@onto), @after)
    and @before + @after <= limit
    and is_overpass_at(map, @off, @onto)
}

// Whether segments on different levels cross or touch there, without sharing a junction.
spec fn is_overpass_at(map: StreetMap, here: Place, there: Place) -> Bool {
  one = map.network.segments.get(here.segment) else return false
  other = map.network.segments.get(there.segment) else return false
  one.level != other.level
    and (every end in [one.from, one.to] { end != other.from and end != other.to })
    and if map.meeting_offsets(here.segment, there.segment) returns offsets {
      offsets.has((here.offset, there.offset))
    }
}

pub fn has_short_way_over(map: StreetMap, roads: Roads, change: Change, max_gap: Int) -> Bool {
  proved require identical(roads.network, map.network)
  claim if is_by_overpass(map, change, max_gap) { result }

  :join(join) = change else return false
  limit = short_way_in_gaps * max_gap
  are_linked_over(map, Ways(roads, join.first, limit), Ways(roads, join.second, limit))
}

// Whether any of the first ways meets any of the second at an overpass, within their limit.
fn are_linked_over(map: StreetMap, first: Ways, second: Ways) -> Bool {
  proved require identical(first.roads.network, map.network), first.limit == second.limit
  proved require identical(second.roads.network, map.network)
  claim every way: WayOver {
    if way.links(map, first.from, second.from, first.limit) { result }
  }

  // At least one of the two segments isn't on the ground, and few segments are like that.
  all = second.segments().keys()
  off_ground = all.filter(id => map.network.segments[id].level != 0)
  first.segments().keys().any(one => {
    others = if map.network.segments[one].level == 0 { off_ground } else { all }
    others.any(other => meet_at_overpass(map, first, one, second, other))
  })
}

// Whether a way onto one segment and a way onto the other add up to no more than their limit, at a
// place where one of those passes over the other.
fn meet_at_overpass(
  map: StreetMap,
  first: Ways,
  one: SegmentId,
  second: Ways,
  other: SegmentId,
) -> Bool {
  proved require identical(first.roads.network, map.network), first.limit == second.limit
  proved require identical(second.roads.network, map.network)
  claim every way: WayOver {
    if way.links(map, first.from, second.from, first.limit) {
      result or way.off.segment != one or way.onto.segment != other
    }
  }

  overpass_offsets(map, one, other).any(((here, there)) => {
    before = first.length_to(:along(Place { segment: one, offset: here })) else return false
    after = second.length_to(:along(Place { segment: other, offset: there })) else return false
    before + after <= first.limit
  })
}

// Returns how far along each segment it passes over or under the other. That's wherever they cross
// or touch, if they're on different levels and share no junction.
fn overpass_offsets(map: StreetMap, one: SegmentId, other: SegmentId) -> List<(Int, Int)> {
  if map.network.segments[one].level == map.network.segments[other].level { return [] }
  if share_a_junction(map, one, other) { return [] }
  map.meeting_offsets(one, other)
}

fn is_overpass(map: StreetMap, one: SegmentId, other: SegmentId) -> Bool {
  not overpass_offsets(map, one, other).is_empty()
}

fn share_a_junction(map: StreetMap, one: SegmentId, other: SegmentId) -> Bool {
  segment = map.network.segments[one]
  [segment.from, segment.to].any(end => map.network.segments[other].ends_at(end))
}

// A segment of each of two roads.
type Pair = (SegmentId, SegmentId)

// The roads that are close together only because one passes over the other. A bridge's approach is
// usually on the same level as the road below, so levels alone can't tell.
pub type Overpasses { pairs: Set<Pair> }

// It starts where two segments on different levels cross or touch, and follows both roads for as
// long as they stay within `max_gap` of each other. `index` holds the line of every segment.
pub fn Overpasses.new(map: StreetMap, roads: Roads, index: LineIndex, max_gap: Int) -> Overpasses {
  var crossings = List<Pair>()
  for id, segment in map.network.segments {
    if segment.level == 0 { continue }  // At least one of the two isn't on the ground.
    for other in index.near(map.line(id), 0) {
      if is_overpass(map, id, other) { crossings.push((id, other)) }
    }
  }

  follow(map, roads, crossings, max_gap)
}

// The same, but only where one of `segments` passes over or under a segment that isn't among them.
// With a wide `max_gap`, following every bridge would pair up much of the map.
pub fn Overpasses.around(
  map: StreetMap,
  roads: Roads,
  index: LineIndex,
  segments: [SegmentId],
  max_gap: Int,
) -> Overpasses {
  own = Set.of(segments)
  var crossings = List<Pair>()
  for id in segments {
    for other in index.near(map.line(id), 0) {
      if not own.has(other) and is_overpass(map, id, other) { crossings.push((id, other)) }
    }
  }

  follow(map, roads, crossings, max_gap)
}

fn follow(map: StreetMap, roads: Roads, crossings: [Pair], max_gap: Int) -> Overpasses {
  pairs = graph.reachable(crossings, ((one, other)) => {
    // Once the two roads have met, they'd stay together over the whole map.
    if share_a_junction(map, one, other) { return [] }
    next_beside(map, roads, one, other, max_gap).map(next => (next, other))
      + next_beside(map, roads, other, one, max_gap).map(next => (one, next))
  })

  Overpasses { pairs }
}

// Whether any of the first segments is on its way over or under any of the second.
pub fn Overpasses.separate(self, first: [SegmentId], second: [SegmentId]) -> Bool {
  first.any(one => second.any(other => @pairs.has((one, other)) or @pairs.has((other, one))))
}

// Returns the segments at each end of `own` that's within `max_gap` of `other`.
fn next_beside(
  map: StreetMap,
  roads: Roads,
  own: SegmentId,
  other: SegmentId,
  max_gap: Int,
) -> List<SegmentId> {
  segment = map.network.segments[own]
  [segment.from, segment.to]
    .filter(end => map.line(other).distance_to(map.junctions[end].position) <= max_gap)
    .flat_map(end => roads.segments_at(end))
}
