// A slow, plain model of README.md's rules, to compare the program with. It uses the program's
// records, and none of its functions.
import ./changes { Change }
import ./findings { Limits }
import ./joins { Join }
import ./model_drives { Pair, drive }
import ./model_geometry { beside, crossing, distance, is_within, nearest, position, squared }
import ./network { Ban, Network, Place, Segment, Spot }
import ./pockets { Boundary }
import ./street_map { StreetMap }

// A car that's driving along a segment from one junction to another.
pub data Move { segment: Size, from: Size, to: Size }

pub fn moves(network: Network) -> List<Move> {
  var all = List<Move>()
  for id, segment in network.segments {
    all.push(Move { segment: id, from: segment.from, to: segment.to })
    if not segment.is_one_way {
      all.push(Move { segment: id, from: segment.to, to: segment.from })
    }
  }

  all
}

pub fn may_follow(network: Network, first: Move, next: Move) -> Bool {
  at = first.to
  is_dead_end = network.segments.count(segment => segment.from == at or segment.to == at) == 1
  next.from == at
    and (next.segment != first.segment or is_dead_end)
    and not network.bans.has(Ban { from: first.segment, onto: next.segment, at })
}

// Says, for each two moves, whether a car can make the second at some time after the first.
fn leads_to(network: Network, all: [Move]) -> List<List<Bool>> {
  var leads = all.map(first => all.map(next => may_follow(network, first, next)))
  for via in 0..all.size {
    for first in 0..all.size {
      if not leads[first][via] { continue }
      for last in 0..all.size {
        if leads[via][last] { leads[first][last] = true }
      }
    }
  }

  leads
}

// Returns what's wrong with each segment, or "fine".
pub fn verdicts(network: Network) -> List<Text> {
  all = moves(network)
  leads = leads_to(network, all)
  indexes = List.filled_by(all.size, index => index)
  var main = List<Int>(), main_segments = Set<Size>()
  for start in indexes {
    circuit = indexes.filter(other => leads[start][other] and leads[other][start])
    segments = Set.of(circuit.map(index => all[index].segment))
    if segments.size > main_segments.size { (main, main_segments) = (circuit, segments) }
  }

  List.filled_by(network.segments.size, segment => {
    own = indexes.filter(index => all[index].segment == segment)
    can_enter = own.any(index => main.any(other => leads[other][index]))
    can_leave = own.any(index => main.any(other => leads[index][other]))
    match (can_enter, can_leave) {
      _ if main_segments.has(segment) => "fine"
      (true, true) => "no way through"
      (true, false) => "no exit"
      (false, true) => "no entrance"
      (false, false) => "no entrance or exit"
    }
  })
}

// Returns the segments of each pocket.
pub fn pockets(network: Network) -> List<List<Size>> {
  is_fine = verdicts(network).map(verdict => verdict == "fine")
  ids = List.filled_by(is_fine.size, id => Size(id))
  main_junctions = ids.filter(id => is_fine[id]).flat_map(id => ends(network, id))
  var found = List<List<Size>>()
  for first in ids {
    if is_fine[first] or found.any(pocket => pocket.has(first)) { continue }
    var pocket: List<Size> = [first]
    for _ in ids {
      inner = pocket.flat_map(id => ends(network, id)).filter(end => not main_junctions.has(end))
      pocket = ids.filter(id => id == first or ends(network, id).any(end => inner.has(end)))
    }

    found.push(pocket)
  }

  found
}

// Returns the junctions where a pocket meets segments that are fine.
pub fn boundary(network: Network, pocket: [Size]) -> List<Boundary> {
  all_verdicts = verdicts(network)
  fine = ids_below(all_verdicts.size).filter(id => all_verdicts[id] == "fine")
  Set.of(pocket.flat_map(id => ends(network, id))).filter_map(at => {
    inside = pocket.filter(id => ends(network, id).has(at))
    outside = fine.filter(id => ends(network, id).has(at))
    if outside.is_empty() { none } else { Boundary { at, inside, outside } }
  })
}

fn ends(network: Network, id: Size) -> List<Size> {
  [network.segments[id].from, network.segments[id].to]
}

// Returns the single changes that are tried for every finding.
fn changes(map: StreetMap, max_gap: Int) -> List<Change> {
  reversals(map.network) + missing(map, joins(map, max_gap), max_gap)
}

// Returns every reversal and every missing join, however many kinds of join one gap has.
pub fn all_changes(map: StreetMap, max_gap: Int) -> List<Change> {
  reversals(map.network) + missing(map, all_joins(map, max_gap), max_gap)
}

fn reversals(network: Network) -> List<Change> {
  one_ways = ids_below(network.segments.size).filter(id => network.segments[id].is_one_way)
  one_ways.map(id => Change.reverse(id))
}

fn missing(map: StreetMap, candidates: [Join], max_gap: Int) -> List<Change> {
  candidates
    .filter(join => not is_closely_linked(map.network, join, max_gap))
    .filter(join => not is_beside_bridge(map, join, max_gap))
    .map(join => Change.join(join))
}

// Whether one of README.md's limits beside a bridge or a tunnel rules the join out.
fn is_beside_bridge(map: StreetMap, join: Join, max_gap: Int) -> Bool {
  has_loose_end_near(map, join, max_gap) or has_way_over(map, join, 20 * max_gap)
}

// Whether a way that changes level at exactly one overpass links the join's ends within `limit`. It
// improves each spot's distance from the first end, before and after changing, until none can be.
pub fn has_way_over(map: StreetMap, join: Join, limit: Int) -> Bool {
  places = overpass_places(map)
  var stops = places.map(pair => pair.0)
  for spot in [join.first, join.second] {
    if spot is :along(place) { stops.push(place) }
  }

  steps = steps_between(map.network, stops)
  var distances = Map.of_pairs([((join.first, false), 0)]), is_settled = false
  while not is_settled {
    is_settled = true
    for (spot, has_changed), so_far in copy distances {
      var onward = (steps.get(spot) else []).map(((next, length)) => ((next, has_changed), length))
      for (off, onto) in places {
        if not has_changed and spot == :along(off) { onward.push(((Spot.along(onto), true), 0)) }
      }

      for (state, length) in onward {
        total = so_far + length
        if total > limit or (distances.get(state) is some(known) and known <= total) { continue }
        distances[state] = total
        is_settled = false
      }
    }
  }

  distances.has((join.second, true))
}

// Returns the next junction or stop each way from every one, and how far it is.
fn steps_between(network: Network, stops: [Place]) -> Map<Spot, List<(Spot, Int)>> {
  var steps = Map<Spot, List<(Spot, Int)>>()
  for id, segment in network.segments {
    own = stops.filter(stop => stop.segment == id).sorted_by(stop => stop.offset)
    var row: List<(Spot, Int)> = [(:junction(segment.from), 0)]
    for stop in own { row.push((:along(stop), stop.offset)) }
    row.push((:junction(segment.to), segment.length))
    for index in 1..row.size {
      ((near, start), (far, end)) = (row[index - 1], row[index])
      steps.get_or_insert(near, []).push((far, end - start))
      steps.get_or_insert(far, []).push((near, end - start))
    }
  }

  steps
}

// Returns, both ways round, each place where segments on different levels cross or touch without
// sharing a junction.
fn overpass_places(map: StreetMap) -> List<(Place, Place)> {
  var places = List<(Place, Place)>()
  for id, one in map.network.segments {
    for other_id, other in map.network.segments {
      is_linked = ends(map.network, id).any(end => ends(map.network, other_id).has(end))
      if is_linked or one.level == other.level { continue }
      var offsets = List<(Int, Int)>()
      if crossing(map, one, other) is some(here) and crossing(map, other, one) is some(there) {
        offsets.push((here, there))
      }

      for (end, here) in [(one.from, 0), (one.to, one.length)] {
        if is_within(map, end, other, 0) { offsets.push((here, nearest(map, end, other))) }
      }

      for (here, there) in offsets {
        off = Place { segment: id, offset: here }
        onto = Place { segment: other_id, offset: there }
        places.extend([(off, onto), (onto, off)])
      }
    }
  }

  places
}

pub fn has_loose_end_near(map: StreetMap, join: Join, max_gap: Int) -> Bool {
  points = [join.first, join.second].map(spot => match spot {
    :junction(at) => map.junctions[at].position
    :along(place) => position(map, place)
  })

  for id, junction in map.junctions {
    [only] = map.network.segments.filter(each => each.from == id or each.to == id) else continue
    if only.level == 0 or only.level == join.level { continue }
    for point in points {
      apart = distance(point, junction.position)
      if apart <= max_gap or apart <= join.gap { return true }
    }
  }

  false
}

// Whether the roads already link a join's two places closely. It makes a junction at each, and
// improves every junction's distance from the first until none can be.
pub fn is_closely_linked(network: Network, join: Join, max_gap: Int) -> Bool {
  var segments = changed(network, :join(join)).network.segments
  link = segments.pop() else panic("the link comes last")
  var distances = Map.of_pairs([(link.from, 0)])
  for _ in segments {
    for segment in segments {
      for (near, far) in [(segment.from, segment.to), (segment.to, segment.from)] {
        total = (distances.get(near) else continue) + segment.length
        distances[far] = min(total, distances.get(far) else total)
      }
    }
  }

  has_dead_end = [link.from, link.to].any(end => {
    segments.count(segment => segment.from == end or segment.to == end) == 1
  })

  way = distances.get(link.to) else return false
  join.gap > 0 and way <= max_gap * if has_dead_end { 2 } else { 20 }
}

// Returns the one join that NOTES.md prefers for each gap.
pub fn joins(map: StreetMap, max_gap: Int) -> List<Join> {
  all_joins(map, max_gap).filter(join => match (join.first, join.second) {
    (_, :junction(_)) => true
    (:junction(id), :along(place)) =>
      not is_by_an_end(map, id, map.network.segments[place.segment], max_gap)
    (:along(one), :along(other)) => not ends_just_beyond(map, one, other, max_gap)
      and not ends_just_beyond(map, other, one, max_gap)
  })
}

// Whether a segment ends just beyond a crossing, at a junction that's joined instead.
fn ends_just_beyond(map: StreetMap, place: Place, crossed: Place, max_gap: Int) -> Bool {
  (segment, other) = (map.network.segments[place.segment], map.network.segments[crossed.segment])
  [(segment.from, place.offset), (segment.to, segment.length - place.offset)].any(
    ((end, overshoot)) => {
      is_near = is_by_an_end(map, end, other, max_gap)
        or (beside(map, end, other) is some((_, gap)) and gap <= max_gap)
      overshoot <= max_gap and is_near and level_at(map.network, end) is not none
    }
  )
}

// Returns the joins of every kind, by comparing everything with everything else. Its numbers only
// suit maps a few kilometres wide.
pub fn all_joins(map: StreetMap, max_gap: Int) -> List<Join> {
  segments = map.network.segments
  var found = List<Join>()
  for id, junction in map.junctions {
    level = level_at(map.network, id) else continue
    for other in id + 1..map.junctions.size {
      gap = distance(junction.position, map.junctions[other].position)
      is_linked = segments.any(each => [each.from, each.to].sorted() == [id, other])
      if gap <= max_gap and level_at(map.network, other) == level and not is_linked {
        found.push(Join { first: :junction(id), second: :junction(other), gap, level })
      }
    }

    for other, segment in segments {
      (offset, gap) = beside(map, id, segment) else continue
      if gap <= max_gap and segment.level == level {
        second = Spot.along(Place { segment: other, offset })
        found.push(Join { first: :junction(id), second, gap, level })
      }
    }
  }

  for id, segment in segments {
    for other in id + 1..segments.size {
      if segments[other].level != segment.level { continue }
      offset = crossing(map, segment, segments[other]) else continue
      other_offset = crossing(map, segments[other], segment) else continue
      first = Spot.along(Place { segment: id, offset })
      second = Spot.along(Place { segment: other, offset: other_offset })
      found.push(Join { first, second, gap: 0, level: segment.level })
    }
  }

  passing = overpasses(map, max_gap)
  found.filter(join => not is_at_overpass(map.network, passing, join))
}

fn is_at_overpass(network: Network, passing: Set<(Size, Size)>, join: Join) -> Bool {
  passing.any(((one, other)) => {
    touches(network, join.first, one) and touches(network, join.second, other)
  })
}

pub fn touches(network: Network, spot: Spot, id: Size) -> Bool {
  match spot {
    :junction(at) => ends(network, id).has(at)
    :along(place) => place.segment == id
  }
}

// Returns, both ways round, each two segments of roads that stay within `max_gap` of each other all
// the way from a place where one passes over the other.
pub fn overpasses(map: StreetMap, max_gap: Int) -> Set<(Size, Size)> {
  (network, segments) = (map.network, map.network.segments)
  ids = ids_below(segments.size)
  apart = ids
    .flat_map(one => ids.map(other => (one, other)))
    .filter(((one, other)) => not ends(network, one).any(end => ends(network, other).has(end)))
  var found = Set<(Size, Size)>(), is_settled = false
  for (one, other) in apart {
    meets = crossing(map, segments[one], segments[other]) is not none
      or ends(network, one).any(end => is_within(map, end, segments[other], 0))
    if meets and segments[one].level != segments[other].level {
      found.extend([(one, other), (other, one)])
    }
  }

  while not is_settled {
    size_before = found.size
    for (one, other) in apart.filter(pair => found.has(pair)) {
      for end in ends(network, one).filter(end => is_within(map, end, segments[other], max_gap)) {
        for next in ids.filter(next => ends(network, next).has(end)) {
          found.extend([(next, other), (other, next)])
        }
      }
    }

    is_settled = found.size == size_before
  }

  found
}

// Returns none for a junction that has no roads, or where the level changes.
pub fn level_at(network: Network, junction: Size) -> Int? {
  here = network.segments.filter(segment => segment.from == junction or segment.to == junction)
  [level] = Set.of(here.map(segment => segment.level)).keys() else return none
  level
}

// Whether a junction is close to an end of the segment that could be joined.
fn is_by_an_end(map: StreetMap, junction: Size, segment: Segment, max_gap: Int) -> Bool {
  [segment.from, segment.to].any(end => {
    distance(map.junctions[junction].position, map.junctions[end].position) <= max_gap
      and level_at(map.network, end) is not none
  })
}

fn ids_below(count: Size) -> List<Size> { List.filled_by(count, id => Size(id)) }

// A network that's being edited. `origins` says which of the first segments each is part of.
pub data Draft { network: Network, origins: List<Size?> }

// Returns the network as its author would leave it after making the change.
pub fn changed(network: Network, change: Change) -> Draft {
  var draft = Draft {
    network,
    origins: List.filled_by(network.segments.size, id => some(Size(id))),
  }

  match change {
    :reverse(id) => {
      was = network.segments[id]
      draft.network.segments[id] = Segment { ..was, from: was.to, to: was.from }
    }
    :join(join) => {
      from = draft.make_junction(join.first)
      to = draft.make_junction(join.second)
      draft.network.segments.push(Segment {
        from,
        to,
        is_one_way: false,
        level: 0,
        length: join.gap,
      })

      draft.origins.push(none)
    }
  }

  draft
}

fn Draft.make_junction(edit self, spot: Spot) -> Size {
  place = match spot {
    :junction(id) => return id
    :along(place) => place
  }

  (middle, added) = (@network.junction_count, @network.segments.size)
  var rest = @network.segments[place.segment], bans = Set<Ban>()
  for original in @network.bans {
    var ban = copy original
    if ban.at == rest.to and ban.from == place.segment { ban.from = added }
    if ban.at == rest.to and ban.onto == place.segment { ban.onto = added }
    bans.add(ban)
  }

  rest.from = middle
  rest.length -= place.offset
  @network.segments[place.segment].to = middle
  @network.segments[place.segment].length = place.offset
  @network = Network { junction_count: middle + 1, segments: @network.segments + [rest], bans }
  @origins.push(place.segment)
  middle
}

// Returns the segments that a change frees, or none if it traps anything new.
pub fn freed_by(network: Network, change: Change) -> List<Size>? {
  before = verdicts(network)
  was_trapped = List.filled_by(before.size, id => Size(id)).filter(id => before[id] != "fine")
  draft = changed(network, change)
  var freed = copy was_trapped
  for id, verdict in verdicts(draft.network) {
    if verdict == "fine" { continue }
    origin = try draft.origins[id]
    if not was_trapped.has(origin) { return none }
    freed.retain(other => other != origin)
  }

  freed
}

// Returns each pocket's repairs, and how many segments each frees. A pocket that the usual changes
// can't free gets those of all the changes that can, if there are any. One that still has none,
// and no boundary, may get a join from further away.
pub fn pocket_repairs(map: StreetMap, limits: Limits) -> List<List<(Change, Int)>> {
  usual = freeing_most(map.network, changes(map, limits.max_gap))
  all = freeing_most(map.network, all_changes(map, limits.max_gap))
  var chosen = List<List<(Change, Int)>>()
  for index, pocket in pockets(map.network) {
    is_missed = usual[index].first()?.1 != pocket.size and all[index].first()?.1 == pocket.size
    var repairs = if is_missed { all[index] } else { usual[index] }
    if repairs.is_empty()
        and boundary(map.network, pocket).is_empty()
        and limits.max_reach > limits.max_gap
        and far_repair(map, pocket, limits.max_gap, limits.max_reach) is some((join, count)) {
      repairs.push((Change.join(join), count))
    }

    chosen.push(repairs)
  }

  chosen
}

// Tries the join from each of a pocket's dead ends to each segment that's fine. Returns the
// shortest that frees all of it, or else the shortest that frees some, and how many segments it
// frees.
pub fn far_repair(map: StreetMap, pocket: [Size], max_gap: Int, max_reach: Int) -> (Join, Int)? {
  network = map.network
  all_verdicts = verdicts(network)
  passing = overpasses(map, max_reach)
  var tried = List<(Join, Int)>()
  for id in 0..map.junctions.size {
    [own] =
      ids_below(network.segments.size).filter(each => ends(network, each).has(id)) else continue
    if not pocket.has(own) { continue }
    for other, verdict in all_verdicts {
      join = nearest_join(map, id, other) else continue
      if verdict != "fine" or join.gap > max_reach or is_at_overpass(network, passing, join) {
        continue
      }

      if is_beside_bridge(map, join, max_gap) { continue }
      freed = freed_by(network, :join(join)) else continue
      count = pocket.count(each => freed.has(each))
      if count > 0 { tried.push((join, count)) }
    }
  }

  tried.sorted_by(((join, count)) => (count < pocket.size, join.gap)).first()
}

// Joins a junction to the nearest place on a segment, if both are on just one level.
fn nearest_join(map: StreetMap, id: Size, other: Size) -> Join? {
  (segment, position) = (map.network.segments[other], map.junctions[id].position)
  level = try level_at(map.network, id)
  if segment.level != level { return none }
  if beside(map, id, segment) is some((offset, gap)) {
    return Join {
      first: :junction(id),
      second: :along(Place { segment: other, offset }),
      gap,
      level,
    }
  }

  end = try ends(map.network, other).min_by(end => squared(position, map.junctions[end].position))
  if level_at(map.network, end) != level { return none }
  (first, second) = if id < end { (id, end) } else { (end, id) }
  gap = distance(position, map.junctions[end].position)
  Join { first: :junction(first), second: :junction(second), gap, level }
}

// Tries every change, and returns those that free the most of each pocket, and how much.
fn freeing_most(network: Network, changes: [Change]) -> List<List<(Change, Int)>> {
  outcomes = changes.map(change => (change, freed_by(network, change) else []))
  pockets(network).map(pocket => {
    counts = outcomes.map(((change, freed)) => (change, Int(pocket.count(id => freed.has(id)))))
    counts.filter(((_, count)) => count > 0 and counts.all(other => other.1 <= count))
  })
}

// Returns the longer of the drives between two places after a change, or none if it traps anything
// new.
pub fn drive_after(network: Network, change: Change, one: Place, other: Place) -> Int? {
  _ = try freed_by(network, change)
  draft = changed(network, change)
  [from, to] = [one, other].map(place => {
    length = draft.network.segments[place.segment].length
    if change == :reverse(place.segment) { return Place { ..place, offset: length - place.offset } }
    if place.offset <= length { return place }
    rest = draft.origins.find_last_where(origin => origin == place.segment) else panic("it's there")
    Place { segment: rest, offset: place.offset - length }
  }) else panic("there are two")

  max(try drive(draft.network, from, to), try drive(draft.network, to, from))
}

// Returns the usual changes that remove the detour, or if there are none, any others that do.
pub fn detour_repairs(map: StreetMap, limits: Limits, pair: Pair) -> List<(Change, Int)> {
  usual = removing(map, limits, pair, changes(map, limits.max_gap))
  if usual.is_empty() {
    removing(map, limits, pair, all_changes(map, limits.max_gap))
  } else {
    usual
  }
}

// Tries every change, and returns those that remove the detour, and the longer drive after each.
fn removing(map: StreetMap, limits: Limits, pair: Pair, tried: [Change]) -> List<(Change, Int)> {
  found = tried.filter_map(change => {
    length = try drive_after(map.network, change, pair.from.place, pair.to.place)
    if length > limits.max_drive or 2 * length > pair.there { none } else { (change, length) }
  })

  found.sorted_by(((_, length)) => length)
}
