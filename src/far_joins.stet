// Looks beyond the usual gap, for a join that links a pocket to a main network it meets nowhere.
import cores
import graph { Graph }
import ./access { Access }
import ./bridges { Overpasses }
import ./geometry { Line }
import ./join_rules { JoinRules, keeps_to_one_level }
import ./joins { Join, NearMiss }
import ./network { JunctionId, SegmentId }
import ./pockets { Pocket }
import ./roads { Roads, lanes_of, opposite }
import ./street_map { StreetMap }

// What the searches of all the pockets share.
type Search { access: read Access, rules: read JoinRules, turns_back: Graph, max_reach: Int }

// Returns one join for each pocket that has any, for a trial to confirm. The pockets have to be
// ones with no boundary.
pub fn find_far_joins(
  rules: JoinRules,
  access: Access,
  pockets: [Pocket],
  max_reach: Int,
) -> List<Join> {
  claim every join in result {
    keeps_to_one_level(rules.map.network, join) and join.gap <= max_reach
  }

  if pockets.is_empty() or not access.is_main.has(true) { return [] }
  search = Search { access, rules, turns_back: rules.roads.turns.reversed(), max_reach }
  cores.map(pockets, pocket => search.best_join(pocket)).filter_map(join => join)
}

// Returns the shortest join that frees the whole pocket, or else the shortest that frees any of it.
fn Search.best_join(self, pocket: Pocket) -> Join? {
  claim if result is some(join) {
    keeps_to_one_level(@rules.map.network, join) and join.gap <= @max_reach
  }

  overpasses =
    Overpasses.around(@rules.map, @rules.roads, @rules.index, pocket.segments, @max_reach)
  choices =
    dead_ends(@rules.roads, pocket).filter_map(end => (end, try @nearest_join(end, overpasses)))
  var partial: Join? = none
  for (end, join) in choices.sorted_by(((end, join)) => (join.gap, end)) {
    freed_count = @count_freed_from(end, pocket)
    if freed_count == pocket.segments.size { return join }
    if freed_count > 0 and partial is none { partial = join }
  }

  partial
}

fn dead_ends(roads: Roads, pocket: Pocket) -> List<JunctionId> {
  pocket.segments
    .flat_map(id => [roads.network.segments[id].from, roads.network.segments[id].to])
    .filter(end => roads.is_dead_end(:junction(end)))
}

// Returns the shortest join to a segment that's fine, among those that the levels and the rules
// allow. In a tie, it's to the first such segment.
fn Search.nearest_join(self, end: JunctionId, overpasses: Overpasses) -> Join? {
  claim if result is some(join) {
    keeps_to_one_level(@rules.map.network, join) and join.gap <= @max_reach
  }

  position = @rules.map.junctions[end].position
  nearby = @rules.index.near(Line { start: position, end: position }, @max_reach)
  joins = nearby.filter_map(segment => {
    if @access.is_trapped(segment) { return none }
    miss = nearest_miss(@rules.map, end, segment)
    if miss.gap > @max_reach { none } else { @rules.join_across(miss, overpasses) }
  })

  joins.sorted_by(join => join.gap).first_where(join => @rules.allow(:join(join)))
}

// Pairs a junction with the nearest place on a segment. Two junctions go in the order of the map.
fn nearest_miss(map: StreetMap, id: JunctionId, segment: SegmentId) -> NearMiss {
  position = map.junctions[id].position
  place = map.nearest_place(segment, position)
  if map.line(segment).distance_beside(position) is some(gap) {
    return NearMiss { first: :junction(id), second: :along(place), gap }
  }

  whole = map.network.segments[segment]
  other = if place.offset == 0 { whole.from } else { whole.to }
  gap = position.distance_to(map.junctions[other].position)
  NearMiss { first: :junction(min(id, other)), second: :junction(max(id, other)), gap }
}

// A join is the pocket's only way in and out. So wherever its other end is, it frees just the
// segments that a car can use on a trip from this dead end and back. Counting those here leaves one
// trial for each pocket, however many dead ends it has and however many streets are within reach.
fn Search.count_freed_from(self, end: JunctionId, pocket: Pocket) -> Int {
  [way_in] = @rules.roads.lanes_from(:junction(end)) else panic("one lane starts at a dead end")

  // allow(slow-guard): Each search has just one start.
  (can_enter, can_leave) =
    (@rules.roads.turns.reached([way_in]), @turns_back.reached([opposite(way_in)]))
  pocket.segments.count(id => lanes_of(id).any(lane => can_enter[lane] and can_leave[lane]))
}
