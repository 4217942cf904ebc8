// Keeps joins away from bridges and tunnels, where a map can't always say what's an approach.
import ./changes { Change }
import ./corners { has_one_segment, is_dead_end }
import ./network { JunctionId, Network, Place }
import ./roads { Roads }
import ./street_map { StreetMap }
import ./ways { has_way_within }

// Whether the change is a join with an end that's close to a loose end on another level.
pub spec fn is_by_loose_end(map: StreetMap, change: Change, max_gap: Int) -> Bool {
  opaque
  :join(join) = change else return false
  any segment in map.network.segments {
    segment.level != 0 and segment.level != join.level and any end in [segment.from, segment.to] {
      is_dead_end(map.network, :junction(end)) and any spot in [join.first, join.second] {
        if map.distance_between(spot, :junction(end)) returns distance {
          distance <= max(max_gap, join.gap)
        }
      }
    }
  }
}

// A dead end of a segment whose level isn't 0. The road that it was meant to meet is probably
// close.
data LooseEnd { at: JunctionId, level: Int }

pub type LooseEnds { all: List<LooseEnd> }

pub spec fn LooseEnds.are_those_of(self, network: Network) -> Bool {
  every segment in network.segments {
    every at in [segment.from, segment.to] {
      if segment.level != 0 and is_dead_end(network, :junction(at)) {
        @all.has(LooseEnd { at, level: segment.level })
      }
    }
  }
}

pub fn LooseEnds.new(roads: Roads) -> LooseEnds {
  claim result.are_those_of(roads.network)

  var all = List<LooseEnd>()
  for segment in roads.network.segments {
    if segment.level == 0 { continue }
    for at in [segment.from, segment.to] {
      if has_one_segment(roads, :junction(at)) { all.push(LooseEnd { at, level: segment.level }) }
    }
  }

  LooseEnds { all }
}

pub fn LooseEnds.are_near(self, map: StreetMap, change: Change, max_gap: Int) -> Bool {
  proved require @are_those_of(map.network)
  claim if is_by_loose_end(map, change, max_gap) { result }

  :join(join) = change else return false
  limit = max(max_gap, join.gap)
  @all.any(end => {
    end.level != join.level
      and [join.first, join.second].any(
        spot => map.distance_between(spot, :junction(end.at)) <= limit
      )
  })
}

// Whether the change is a join whose ends would be closely linked, if a car could change level at
// one place where a segment passes over another.
pub spec fn is_by_overpass(map: StreetMap, change: Change, max_gap: Int) -> Bool {
  opaque
  :join(join) = change else return false
  any way: WayOver {
    has_way_within(map.network, join.first, :along(way.off), way.before)
      and has_way_within(map.network, join.second, :along(way.onto), way.after)
      and way.before + way.after <= 20 * max_gap
      and is_overpass_at(map, way.off, way.onto)
  }
}

// Where a way changes level, on each of the two segments, and its length on either side of that.
spec data WayOver { off: Place, onto: Place, before: u64, after: u64 }

// Whether segments on different levels cross or touch there, without sharing a junction.
spec fn is_overpass_at(map: StreetMap, here: Place, there: Place) -> Bool {
  one = map.network.segments.get(here.segment) else return false
  other = map.network.segments.get(there.segment) else return false
  one.level != other.level
    and (every end in [one.from, one.to] { end != other.from and end != other.to })
    and if map.meeting_offsets(here.segment, there.segment) returns offsets {
      offsets.has((here.offset, there.offset))
    }
}
