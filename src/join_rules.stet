// The limits that keep a join from being suggested, even if it would work.
import ./bridges { LooseEnds, has_short_way_over, is_by_loose_end, is_by_overpass }
import ./changes { Change }
import ./corners { cuts_corner, is_corner_cut }
import ./roads { Roads }
import ./street_map { StreetMap }

// Whether the change neither cuts a corner between roads that already meet, nor breaks a limit
// beside a bridge or a tunnel.
pub spec fn keeps_limits(map: StreetMap, change: Change, max_gap: Int) -> Bool {
  not is_corner_cut(map.network, change, max_gap)
    and not is_by_loose_end(map, change, max_gap)
    and not is_by_overpass(map, change, max_gap)
}

pub type JoinRules {
  pub readonly map: read StreetMap,
  pub readonly max_gap: Int,
  roads: read Roads,
  loose_ends: LooseEnds,
}
  claim identical(@roads.network, @map.network) and @loose_ends.are_those_of(@map)

pub fn JoinRules.new(map: StreetMap, roads: Roads, max_gap: Int) -> JoinRules {
  proved require identical(roads.network, map.network)
  claim identical(result.map, map) and result.max_gap == max_gap

  JoinRules { map, max_gap, roads, loose_ends: LooseEnds(map, roads) }
}

// It searches the map around a join, so ask it only of a change that's worth a trial.
pub fn JoinRules.allow(self, change: Change) -> Bool {
  claim if result { keeps_limits(@map, change, @max_gap) }

  not cuts_corner(@roads, change, @max_gap)
    and not @loose_ends.are_near(@map, change, @max_gap)
    and not has_short_way_over(@map, @roads, change, @max_gap)
}
