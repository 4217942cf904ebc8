// Finds the roads that almost join, or that cross without joining, on the same level.
import ./bridges { Overpasses }
import ./geometry { Line, Point }
import ./join_rules { JoinRules, keeps_to_one_level }
import ./line_index { LineIndex }
import ./network { JunctionId, Place, SegmentId, Spot }
import ./roads { Roads }
import ./street_map { StreetMap }

// A missing two-way link, `gap` centimetres long.
pub data Join { first: Spot, second: Spot, gap: Int, level: Int }

// A gap has one preferred join, between junctions if there are any close enough, so that it doesn't
// leave a tiny piece of a segment behind. Its other joins are fallbacks, for when nothing else
// works.
pub data Joins { preferred: List<Join> = [], fallbacks: List<Join> = [] }

// Two spots that are close together when seen from above.
pub data NearMiss { first: Spot, second: Spot, gap: Int, is_fallback: Bool = false }

pub fn find_joins(rules: JoinRules) -> Joins {
  claim every join in result.preferred { keeps_to_one_level(rules.map.network, join) }
  claim every join in result.fallbacks { keeps_to_one_level(rules.map.network, join) }
  claim every join in result.preferred { join.gap <= max(rules.max_gap, 0) }
  claim every join in result.fallbacks { join.gap <= max(rules.max_gap, 0) }

  overpasses = Overpasses(rules.map, rules.roads, rules.index, rules.max_gap)
  var joins = Joins {}
  for miss in near_misses(rules.map, rules.roads, rules.index, rules.max_gap) {
    join = rules.join_across(miss, overpasses) else continue
    if miss.is_fallback { joins.fallbacks.push(join) } else { joins.preferred.push(join) }
  }

  joins
}

pub fn segments_on(roads: Roads, spot: Spot) -> List<SegmentId> {
  match spot {
    :junction(id) => roads.segments_at(id)
    :along(place) => [place.segment]
  }
}

fn near_misses(map: StreetMap, roads: Roads, index: LineIndex, max_gap: Int) -> List<NearMiss> {
  claim every miss in result { miss.gap <= max(max_gap, 0) }

  var misses = List<NearMiss>()
  for id, junction in map.junctions {
    if roads.segments_at(id).is_empty() { continue }
    nearby = index.near(Line { start: junction.position, end: junction.position }, max_gap)
    misses.append(misses_of_junctions(map, roads, id, nearby, max_gap))
    misses.append(nearby.filter_map(segment => miss_of_side(map, roads, id, segment, max_gap)))
  }

  for id in 0..map.network.segments.size {
    later = index.near(map.line(id), 0).filter(other => other > id)
    misses.append(later.filter_map(other => miss_at_crossing(map, roads, id, other, max_gap)))
  }

  misses
}

// Pairs a junction with the later junctions at the ends of the `nearby` segments,
// unless a segment already runs between the two.
fn misses_of_junctions(
  map: StreetMap,
  roads: Roads,
  id: JunctionId,
  nearby: [SegmentId],
  max_gap: Int,
) -> List<NearMiss> {
  var ends = Set<JunctionId>()
  for segment in nearby {
    ends.extend([map.network.segments[segment].from, map.network.segments[segment].to])
  }

  ends.keys().sorted().filter_map(other => {
    gap = map.junctions[id].position.distance_to(map.junctions[other].position)
    if other <= id or gap > max_gap { return none }
    if roads.segments_at(id).any(own => map.network.segments[own].ends_at(other)) { return none }
    NearMiss { first: :junction(id), second: :junction(other), gap }
  })
}

fn miss_of_side(
  map: StreetMap,
  roads: Roads,
  id: JunctionId,
  segment: SegmentId,
  max_gap: Int,
) -> NearMiss? {
  position = map.junctions[id].position
  line = map.line(segment)
  gap = try line.distance_beside(position)
  if gap > max_gap { return none }
  place = Place { segment, offset: line.nearest_offset(position) }
  is_fallback = has_flat_end_near(map, roads, segment, position, max_gap)
  NearMiss { first: :junction(id), second: :along(place), gap, is_fallback }
}

fn miss_at_crossing(
  map: StreetMap,
  roads: Roads,
  one: SegmentId,
  other: SegmentId,
  max_gap: Int,
) -> NearMiss? {
  (line, other_line) = (map.line(one), map.line(other))
  first = Place { segment: one, offset: try line.crossing_offset(other_line) }
  second = Place { segment: other, offset: try other_line.crossing_offset(line) }
  is_fallback = is_overshoot(map, roads, first, other, max_gap)
    or is_overshoot(map, roads, second, one, max_gap)
  NearMiss { first: :along(first), second: :along(second), gap: 0, is_fallback }
}

// Whether a segment ends just beyond the place where it crosses `other`, at a junction that can be
// joined to `other` instead.
fn is_overshoot(
  map: StreetMap,
  roads: Roads,
  place: Place,
  other: SegmentId,
  max_gap: Int,
) -> Bool {
  segment = map.network.segments[place.segment]
  ends = [(segment.from, place.offset), (segment.to, segment.length - place.offset)]
  ends.any(((end, distance)) => {
    if distance > max_gap or not is_flat(roads, end) { return false }
    position = map.junctions[end].position
    has_flat_end_near(map, roads, other, position, max_gap)
      or miss_of_side(map, roads, end, other, max_gap) is not none
  })
}

// An end where the level changes is never joined, so it can't stand in for the rest of its segment.
fn has_flat_end_near(
  map: StreetMap,
  roads: Roads,
  id: SegmentId,
  point: Point,
  distance: Int,
) -> Bool {
  segment = map.network.segments[id]
  [segment.from, segment.to].any(end => {
    map.junctions[end].position.distance_to(point) <= distance and is_flat(roads, end)
  })
}

// Whether the segments at a junction are all on one level.
fn is_flat(roads: Roads, junction: JunctionId) -> Bool {
  levels = roads.segments_at(junction).map(id => roads.network.segments[id].level)
  levels.min() == levels.max()
}
