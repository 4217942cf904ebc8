// The rules that keep a join from being suggested, even if it would work. Those on levels and
// overpasses are quick, so `join_across` applies them to every near miss. The limits on corners and
// bridges search the map, so `allow` applies them to just the joins that are worth a trial.
import ./bridges { LooseEnds, Overpasses, has_short_way_over, is_by_loose_end, is_by_overpass }
import ./changes { Change }
import ./corners { cuts_corner, is_corner_cut }
import ./joins { Join, NearMiss, segments_on }
import ./line_index { LineIndex }
import ./network { Network, Segment, Spot }
import ./roads { Roads }
import ./street_map { StreetMap }

// No repair joins roads on different levels, or breaks a limit on corners or bridges.
pub spec fn may_suggest(map: StreetMap, change: Change, max_gap: Int) -> Bool {
  respects_levels(map.network, change) and avoids_corners_and_bridges(map, change, max_gap)
}

spec fn respects_levels(network: Network, change: Change) -> Bool {
  if change is :join(join) { keeps_to_one_level(network, join) } else { true }
}

// Whether every segment that the join would link, at either end, is on the join's level.
pub spec fn keeps_to_one_level(network: Network, join: Join) -> Bool {
  every id, segment in network.segments {
    if is_on(id, segment, join.first) or is_on(id, segment, join.second) {
      segment.level == join.level
    }
  }
}

spec fn is_on(id: Int, segment: Segment, spot: Spot) -> Bool {
  match spot {
    :junction(at) => segment.from == at or segment.to == at
    :along(place) => place.segment == id
  }
}

// Whether the change neither cuts a corner between roads that already meet, nor breaks a limit
// beside a bridge or a tunnel.
pub spec fn avoids_corners_and_bridges(map: StreetMap, change: Change, max_gap: Int) -> Bool {
  not is_corner_cut(map.network, change, max_gap)
    and not is_by_loose_end(map, change, max_gap)
    and not is_by_overpass(map, change, max_gap)
}

pub type JoinRules {
  pub readonly map: read StreetMap,
  pub readonly roads: read Roads,
  pub readonly index: LineIndex,  // It holds the line of every segment.
  pub readonly max_gap: Int,
  loose_ends: LooseEnds,
}
  claim identical(@roads.network, @map.network) and @loose_ends.are_those_of(@map)

pub fn JoinRules.new(map: StreetMap, roads: Roads, max_gap: Int) -> JoinRules {
  proved require identical(roads.network, map.network)
  claim identical(result.map, map) and result.max_gap == max_gap

  index = LineIndex(List.filled_by(map.network.segments.size, id => map.line(id)))
  JoinRules { map, roads, index, max_gap, loose_ends: LooseEnds(map, roads) }
}

// Returns the join that would close a near miss, unless one of its roads is on its way over the
// other, or they aren't all on one level. So a junction where the level changes is never joined.
// The road that passes under a short bridge may come close to its foot, and a join there would lead
// straight onto the bridge.
pub fn JoinRules.join_across(self, miss: NearMiss, overpasses: Overpasses) -> Join? {
  claim if result is some(join) {
    keeps_to_one_level(@map.network, join) and join.gap == miss.gap
  }

  (first, second) = (segments_on(@roads, miss.first), segments_on(@roads, miss.second))
  if overpasses.separate(first, second) { return none }
  level = @map.network.segments[first[0]].level
  if (first + second).any(id => @map.network.segments[id].level != level) { return none }
  Join { first: miss.first, second: miss.second, gap: miss.gap, level }
}

pub fn JoinRules.allow(self, change: Change) -> Bool {
  claim if result { avoids_corners_and_bridges(@map, change, @max_gap) }

  not cuts_corner(@roads, change, @max_gap)
    and not @loose_ends.are_near(@map, change, @max_gap)
    and not has_short_way_over(@map, @roads, change, @max_gap)
}
