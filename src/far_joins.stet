// Looks as far as --reach for a join that links a pocket to a main network that it meets nowhere.
// That's usually longer than --gap, but may be a fallback that frees only some of the pocket.
import cores
import graph { Graph }
import ./bridges { Overpasses }
import ./geometry { Line }
import ./join_rules { keeps_to_one_level }
import ./joins { Join, NearMiss }
import ./network { JunctionId, SegmentId }
import ./pockets { Pocket }
import ./repair_search { RepairSearch }
import ./roads { Roads, lanes_of, opposite }
import ./street_map { StreetMap }

// Returns one join for each pocket that has any, for a trial to confirm. The pockets have to be
// ones with no boundary.
pub fn find_far_joins(search: RepairSearch, pockets: [Pocket], max_reach: Int) -> List<Join> {
  claim every join in result {
    keeps_to_one_level(search.map().network, join) and join.gap <= max_reach
  }

  if pockets.is_empty() or not search.access.is_main.has(true) { return [] }
  turns_back = search.roads().turns.reversed()
  joins = cores.map(pockets, pocket => best_join(search, turns_back, pocket, max_reach))
  joins.filter_map(join => join)
}

// Returns the shortest join that frees the whole pocket, or else the shortest that frees any of it.
fn best_join(search: RepairSearch, turns_back: Graph, pocket: Pocket, max_reach: Int) -> Join? {
  claim if result is some(join) {
    keeps_to_one_level(search.map().network, join) and join.gap <= max_reach
  }

  (map, roads) = (search.map(), search.roads())
  overpasses = Overpasses.around(map, roads, search.rules.index, pocket.segments, max_reach)
  choices = dead_ends(roads, pocket)
    .filter_map(end => (end, try nearest_join(search, end, overpasses, max_reach)))
  var partial: Join? = none
  for (end, join) in choices.sorted_by(((end, join)) => (join.gap, end)) {
    freed_count = count_freed_from(roads, turns_back, end, pocket)
    if freed_count == pocket.segments.size { return join }
    if freed_count > 0 and partial is none { partial = join }
  }

  partial
}

fn dead_ends(roads: Roads, pocket: Pocket) -> List<JunctionId> {
  pocket.segments
    .flat_map(id => [roads.network.segments[id].from, roads.network.segments[id].to])
    .filter(end => roads.is_dead_end(:junction(end)))
}

// Returns the shortest join to a segment that's fine, among those that the rules allow. In a tie,
// it's to the first such segment.
fn nearest_join(
  search: RepairSearch,
  end: JunctionId,
  overpasses: Overpasses,
  max_reach: Int,
) -> Join? {
  claim if result is some(join) {
    keeps_to_one_level(search.map().network, join) and join.gap <= max_reach
  }

  (map, rules) = (search.map(), search.rules)
  position = map.junctions[end].position
  nearby = rules.index.near(Line { start: position, end: position }, max_reach)
  joins = nearby.filter_map(segment => {
    if search.access.is_trapped(segment) { return none }
    miss = nearest_miss(map, end, segment)
    if miss.gap > max_reach { none } else { rules.join_across(miss, overpasses) }
  })

  joins.sorted_by(join => join.gap).first_where(join => rules.allow(:join(join)))
}

// Pairs a junction with the nearest place on a segment. Two junctions go in the order of the map.
fn nearest_miss(map: StreetMap, id: JunctionId, segment: SegmentId) -> NearMiss {
  position = map.junctions[id].position
  place = map.nearest_place(segment, position)
  if map.line(segment).distance_beside(position) is some(gap) {
    return NearMiss { first: :junction(id), second: :along(place), gap }
  }

  whole = map.network.segments[segment]
  other = if place.offset == 0 { whole.from } else { whole.to }
  gap = position.distance_to(map.junctions[other].position)
  NearMiss { first: :junction(min(id, other)), second: :junction(max(id, other)), gap }
}

// A join is the pocket's only way in and out. So wherever its other end is, it frees just the
// segments that a car can use on a trip from this dead end and back. Counting those here leaves one
// trial for each pocket, however many dead ends it has and however many streets are within reach.
fn count_freed_from(roads: Roads, turns_back: Graph, end: JunctionId, pocket: Pocket) -> Int {
  [way_in] = roads.lanes_from(:junction(end)) else panic("one lane starts at a dead end")

  // allow(slow-guard): Each search has just one start.
  (can_enter, can_leave) = (roads.turns.reached([way_in]), turns_back.reached([opposite(way_in)]))
  pocket.segments.count(id => lanes_of(id).any(lane => can_enter[lane] and can_leave[lane]))
}
