// The slow model's missing joins, and the limits on them. model.tests says what the model may use.
import ./changes { Change }
import ./joins { Join }
import ./model { ends, ids_below }
import ./model_geometry { beside, crossing, distance, is_within, nearest, position, squared }
import ./model_repairs { changed }
import ./network { Network, Place, Segment, Spot }
import ./street_map { StreetMap }

pub fn missing(map: StreetMap, candidates: [Join], max_gap: Int) -> List<Change> {
  candidates
    .filter(join => not is_closely_linked(map.network, join, max_gap))
    .filter(join => not is_beside_bridge(map, join, max_gap))
    .map(join => Change.join(join))
}

// Whether one of README.md's limits beside a bridge or a tunnel rules the join out.
pub fn is_beside_bridge(map: StreetMap, join: Join, max_gap: Int) -> Bool {
  has_loose_end_near(map, join, max_gap) or has_way_over(map, join, 20 * max_gap)
}

// Whether a way that changes level at exactly one overpass links the join's ends within `limit`. It
// improves each spot's distance from the first end, before and after changing, until none can be.
pub fn has_way_over(map: StreetMap, join: Join, limit: Int) -> Bool {
  places = overpass_places(map)
  var stops = places.map(pair => pair.0)
  for spot in [join.first, join.second] {
    if spot is :along(place) { stops.push(place) }
  }

  steps = steps_between(map.network, stops)
  var distances = Map.of_pairs([((join.first, false), 0)]), is_settled = false
  while not is_settled {
    is_settled = true
    for (spot, has_changed), so_far in copy distances {
      var onward = (steps.get(spot) else []).map(((next, length)) => ((next, has_changed), length))
      for (off, onto) in places {
        if not has_changed and spot == :along(off) { onward.push(((Spot.along(onto), true), 0)) }
      }

      for (state, length) in onward {
        total = so_far + length
        if total > limit or (distances.get(state) is some(known) and known <= total) { continue }
        distances[state] = total
        is_settled = false
      }
    }
  }

  distances.has((join.second, true))
}

// Returns the next junction or stop each way from every one, and how far it is.
fn steps_between(network: Network, stops: [Place]) -> Map<Spot, List<(Spot, Int)>> {
  var steps = Map<Spot, List<(Spot, Int)>>()
  for id, segment in network.segments {
    own = stops.filter(stop => stop.segment == id).sorted_by(stop => stop.offset)
    var row: List<(Spot, Int)> = [(:junction(segment.from), 0)]
    for stop in own { row.push((:along(stop), stop.offset)) }
    row.push((:junction(segment.to), segment.length))
    for index in 1..row.size {
      ((near, start), (far, end)) = (row[index - 1], row[index])
      steps.get_or_insert(near, []).push((far, end - start))
      steps.get_or_insert(far, []).push((near, end - start))
    }
  }

  steps
}

// Returns, both ways round, each place where segments on different levels cross or touch without
// sharing a junction.
fn overpass_places(map: StreetMap) -> List<(Place, Place)> {
  var places = List<(Place, Place)>()
  for id, one in map.network.segments {
    for other_id, other in map.network.segments {
      is_linked = ends(map.network, id).any(end => ends(map.network, other_id).has(end))
      if is_linked or one.level == other.level { continue }
      var offsets = List<(Int, Int)>()
      if crossing(map, one, other) is some(here) and crossing(map, other, one) is some(there) {
        offsets.push((here, there))
      }

      for (end, here) in [(one.from, 0), (one.to, one.length)] {
        if is_within(map, end, other, 0) { offsets.push((here, nearest(map, end, other))) }
      }

      for (here, there) in offsets {
        off = Place { segment: id, offset: here }
        onto = Place { segment: other_id, offset: there }
        places.extend([(off, onto), (onto, off)])
      }
    }
  }

  places
}

pub fn has_loose_end_near(map: StreetMap, join: Join, max_gap: Int) -> Bool {
  points = [join.first, join.second].map(spot => match spot {
    :junction(at) => map.junctions[at].position
    :along(place) => position(map, place)
  })

  for id, junction in map.junctions {
    [only] = map.network.segments.filter(each => each.from == id or each.to == id) else continue
    if only.level == 0 or only.level == join.level { continue }
    for point in points {
      apart = distance(point, junction.position)
      if apart <= max_gap or apart <= join.gap { return true }
    }
  }

  false
}

// Whether the roads already link a join's two places closely. It makes a junction at each, and
// improves every junction's distance from the first until none can be.
pub fn is_closely_linked(network: Network, join: Join, max_gap: Int) -> Bool {
  var segments = changed(network, :join(join)).network.segments
  link = segments.pop() else panic("the link comes last")
  var distances = Map.of_pairs([(link.from, 0)])
  for _ in segments {
    for segment in segments {
      for (near, far) in [(segment.from, segment.to), (segment.to, segment.from)] {
        total = (distances.get(near) else continue) + segment.length
        distances[far] = min(total, distances.get(far) else total)
      }
    }
  }

  has_dead_end = [link.from, link.to].any(end => {
    segments.count(segment => segment.from == end or segment.to == end) == 1
  })

  way = distances.get(link.to) else return false
  join.gap > 0 and way <= max_gap * if has_dead_end { 2 } else { 20 }
}

// Returns the one join that NOTES.md prefers for each gap.
pub fn preferred_joins(map: StreetMap, max_gap: Int) -> List<Join> {
  all_joins(map, max_gap).filter(join => match (join.first, join.second) {
    (_, :junction(_)) => true
    (:junction(id), :along(place)) =>
      not is_by_an_end(map, id, map.network.segments[place.segment], max_gap)
    (:along(one), :along(other)) => not ends_just_beyond(map, one, other, max_gap)
      and not ends_just_beyond(map, other, one, max_gap)
  })
}

// Whether a segment ends just beyond a crossing, at a junction that's joined instead.
fn ends_just_beyond(map: StreetMap, place: Place, crossed: Place, max_gap: Int) -> Bool {
  (segment, other) = (map.network.segments[place.segment], map.network.segments[crossed.segment])
  [(segment.from, place.offset), (segment.to, segment.length - place.offset)].any(
    ((end, overshoot)) => {
      is_near = is_by_an_end(map, end, other, max_gap)
        or (beside(map, end, other) is some((_, gap)) and gap <= max_gap)
      overshoot <= max_gap and is_near and level_at(map.network, end) is not none
    }
  )
}

// Returns the joins of every kind, by comparing everything with everything else. Its numbers only
// suit maps a few kilometres wide.
pub fn all_joins(map: StreetMap, max_gap: Int) -> List<Join> {
  segments = map.network.segments
  var found = List<Join>()
  for id, junction in map.junctions {
    level = level_at(map.network, id) else continue
    for other in id + 1..map.junctions.size {
      gap = distance(junction.position, map.junctions[other].position)
      is_linked = segments.any(each => [each.from, each.to].sorted() == [id, other])
      if gap <= max_gap and level_at(map.network, other) == level and not is_linked {
        found.push(Join { first: :junction(id), second: :junction(other), gap, level })
      }
    }

    for other, segment in segments {
      (offset, gap) = beside(map, id, segment) else continue
      if gap <= max_gap and segment.level == level {
        second = Spot.along(Place { segment: other, offset })
        found.push(Join { first: :junction(id), second, gap, level })
      }
    }
  }

  for id, segment in segments {
    for other in id + 1..segments.size {
      if segments[other].level != segment.level { continue }
      offset = crossing(map, segment, segments[other]) else continue
      other_offset = crossing(map, segments[other], segment) else continue
      first = Spot.along(Place { segment: id, offset })
      second = Spot.along(Place { segment: other, offset: other_offset })
      found.push(Join { first, second, gap: 0, level: segment.level })
    }
  }

  passing = overpasses(map, max_gap)
  found.filter(join => not is_at_overpass(map.network, passing, join))
}

pub fn is_at_overpass(network: Network, passing: Set<(Size, Size)>, join: Join) -> Bool {
  passing.any(((one, other)) => {
    touches(network, join.first, one) and touches(network, join.second, other)
  })
}

pub fn touches(network: Network, spot: Spot, id: Size) -> Bool {
  match spot {
    :junction(at) => ends(network, id).has(at)
    :along(place) => place.segment == id
  }
}

// Returns, both ways round, each two segments of roads that stay within `max_gap` of each other all
// the way from a place where one passes over the other.
pub fn overpasses(map: StreetMap, max_gap: Int) -> Set<(Size, Size)> {
  (network, segments) = (map.network, map.network.segments)
  ids = ids_below(segments.size)
  apart = ids
    .flat_map(one => ids.map(other => (one, other)))
    .filter(((one, other)) => not ends(network, one).any(end => ends(network, other).has(end)))
  var found = Set<(Size, Size)>(), is_settled = false
  for (one, other) in apart {
    meets = crossing(map, segments[one], segments[other]) is not none
      or ends(network, one).any(end => is_within(map, end, segments[other], 0))
    if meets and segments[one].level != segments[other].level {
      found.extend([(one, other), (other, one)])
    }
  }

  while not is_settled {
    size_before = found.size
    for (one, other) in apart.filter(pair => found.has(pair)) {
      for end in ends(network, one).filter(end => is_within(map, end, segments[other], max_gap)) {
        for next in ids.filter(next => ends(network, next).has(end)) {
          found.extend([(next, other), (other, next)])
        }
      }
    }

    is_settled = found.size == size_before
  }

  found
}

// Returns none for a junction that has no roads, or where the level changes.
pub fn level_at(network: Network, junction: Size) -> Int? {
  here = network.segments.filter(segment => segment.from == junction or segment.to == junction)
  [level] = Set.of(here.map(segment => segment.level)).keys() else return none
  level
}

// Whether a junction is close to an end of the segment that could be joined.
fn is_by_an_end(map: StreetMap, junction: Size, segment: Segment, max_gap: Int) -> Bool {
  [segment.from, segment.to].any(end => {
    distance(map.junctions[junction].position, map.junctions[end].position) <= max_gap
      and level_at(map.network, end) is not none
  })
}

// Joins a junction to the nearest place on a segment, if both are on just one level.
pub fn nearest_join(map: StreetMap, id: Size, other: Size) -> Join? {
  (segment, position) = (map.network.segments[other], map.junctions[id].position)
  level = try level_at(map.network, id)
  if segment.level != level { return none }
  if beside(map, id, segment) is some((offset, gap)) {
    return Join {
      first: :junction(id),
      second: :along(Place { segment: other, offset }),
      gap,
      level,
    }
  }

  end = try ends(map.network, other).min_by(end => squared(position, map.junctions[end].position))
  if level_at(map.network, end) != level { return none }
  (first, second) = if id < end { (id, end) } else { (end, id) }
  gap = distance(position, map.junctions[end].position)
  Join { first: :junction(first), second: :junction(second), gap, level }
}
