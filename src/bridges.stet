// Keeps joins away from bridges and tunnels, where a map can't always say what's an approach.
import ./changes { Change }
import ./corners { has_one_segment, is_dead_end }
import ./network { JunctionId, Network, Place, SegmentId, Spot }
import ./overpasses { share_a_junction }
import ./roads { Roads }
import ./street_map { StreetMap }
import ./ways { Ways, has_way_within }

// A way over a bridge is short if it's at most this many times the gap that's allowed.
const short_way_in_gaps = 20

// Whether the change is a join with an end that's close to a loose end on another level.
pub spec fn is_by_loose_end(map: StreetMap, change: Change, max_gap: Int) -> Bool {
  opaque
  :join(join) = change else return false
  any segment in map.network.segments {
    segment.level != 0 and segment.level != join.level and any end in [segment.from, segment.to] {
      is_dead_end(map.network, :junction(end)) and any spot in [join.first, join.second] {
        if map.distance_between(spot, :junction(end)) returns distance {
          distance <= max(max_gap, join.gap)
        }
      }
    }
  }
}

// A dead end of a segment whose level isn't 0. The road that it was meant to meet is probably
// close.
data LooseEnd { at: JunctionId, level: Int }

pub type LooseEnds { all: List<LooseEnd> }

pub spec fn LooseEnds.are_those_of(self, network: Network) -> Bool {
  every segment in network.segments {
    every at in [segment.from, segment.to] {
      if segment.level != 0 and is_dead_end(network, :junction(at)) {
        @all.has(LooseEnd { at, level: segment.level })
      }
    }
  }
}

pub fn LooseEnds.new(roads: Roads) -> LooseEnds {
  claim result.are_those_of(roads.network)

  var all = List<LooseEnd>()
  for segment in roads.network.segments {
    if segment.level == 0 { continue }
    for at in [segment.from, segment.to] {
      if has_one_segment(roads, :junction(at)) { all.push(LooseEnd { at, level: segment.level }) }
    }
  }

  LooseEnds { all }
}

pub fn LooseEnds.are_near(self, map: StreetMap, change: Change, max_gap: Int) -> Bool {
  proved require @are_those_of(map.network)
  claim if is_by_loose_end(map, change, max_gap) { result }

  :join(join) = change else return false
  limit = max(max_gap, join.gap)
  @all.any(end => {
    end.level != join.level
      and [join.first, join.second].any(
        spot => map.distance_between(spot, :junction(end.at)) <= limit
      )
  })
}

// Whether the change is a join whose ends would be closely linked, if a car could change level at
// one place where a segment passes over another.
pub spec fn is_by_overpass(map: StreetMap, change: Change, max_gap: Int) -> Bool {
  opaque
  :join(join) = change else return false
  any way: WayOver { way.links(map, join.first, join.second, 20 * max_gap) }
}

// Where a way changes level, on each of the two segments, and its length on either side of that.
spec data WayOver { off: Place, onto: Place, before: u64, after: u64 }

spec fn WayOver.links(self, map: StreetMap, from: Spot, to: Spot, limit: Int) -> Bool {
  has_way_within(map.network, from, :along(@off), @before)
    and has_way_within(map.network, to, :along(@onto), @after)
    and @before + @after <= limit
    and is_overpass_at(map, @off, @onto)
}

// Whether segments on different levels cross or touch there, without sharing a junction.
spec fn is_overpass_at(map: StreetMap, here: Place, there: Place) -> Bool {
  one = map.network.segments.get(here.segment) else return false
  other = map.network.segments.get(there.segment) else return false
  one.level != other.level
    and (every end in [one.from, one.to] { end != other.from and end != other.to })
    and if map.meeting_offsets(here.segment, there.segment) returns offsets {
      offsets.has((here.offset, there.offset))
    }
}

pub fn has_short_way_over(map: StreetMap, roads: Roads, change: Change, max_gap: Int) -> Bool {
  proved require identical(roads.network, map.network)
  claim if is_by_overpass(map, change, max_gap) { result }

  :join(join) = change else return false
  limit = short_way_in_gaps * max_gap
  (first, second) = (Ways(roads, join.first, limit), Ways(roads, join.second, limit))

  // At least one of the two segments isn't on the ground, and few segments are like that.
  all = second.segments().keys()
  off_ground = all.filter(id => map.network.segments[id].level != 0)
  first.segments().keys().any(one => {
    others = if map.network.segments[one].level == 0 { off_ground } else { all }
    others.any(other => meet_at_overpass(map, first, one, second, other))
  })
}

// Whether a way onto one segment and a way onto the other add up to no more than their limit, at a
// place where one of those passes over the other.
fn meet_at_overpass(
  map: StreetMap,
  first: Ways,
  one: SegmentId,
  second: Ways,
  other: SegmentId,
) -> Bool {
  proved require identical(first.roads.network, map.network), first.limit == second.limit
  proved require identical(second.roads.network, map.network)
  claim every way: WayOver {
    if way.links(map, first.from, second.from, first.limit) {
      result or way.off.segment != one or way.onto.segment != other
    }
  }

  if map.network.segments[one].level == map.network.segments[other].level { return false }
  if share_a_junction(map, one, other) { return false }
  map.meeting_offsets(one, other).any(((here, there)) => {
    before = first.length_to(:along(Place { segment: one, offset: here })) else return false
    after = second.length_to(:along(Place { segment: other, offset: there })) else return false
    before + after <= first.limit
  })
}
