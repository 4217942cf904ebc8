// Groups the trapped segments into pockets, and finds their boundaries and their pickup points.
import graph { UnionFind }
import ./access { Access, Trap, is_trap_of }
import ./circuits { is_trapped_in }
import ./network { JunctionId, Network, SegmentId }
import ./roads { Roads }
import ./street_map { StreetMap }

pub data Pocket { trap: Trap, segments: List<SegmentId>, boundary: List<Boundary> }

// A junction where segments of a pocket meet segments of the main network.
pub data Boundary { at: JunctionId, inside: List<SegmentId>, outside: List<SegmentId> }

// Whether the pocket's segments are on the map, and its trap and its boundary are right for them.
pub spec fn is_well_described(network: Network, pocket: Pocket) -> Bool {
  pocket.segments.all(id => id < network.segments.size)
    and is_trap_of(network, pocket.segments, pocket.trap)
    and is_boundary_of(network, pocket.segments, pocket.boundary)
}

// Whether it lists just the junctions where one of `segments` meets a segment that's fine, each
// with all of both kinds that end there.
spec fn is_boundary_of(network: Network, segments: [SegmentId], boundary: [Boundary]) -> Bool {
  opaque
  (every meeting in boundary { is_meeting(network, segments, meeting) })
    and every inside in segments {
      every outside, segment in network.segments {
        every at in [segment.from, segment.to] {
          if ends_at(network, inside, at) and not is_trapped_in(network, outside) {
            any meeting in boundary { meeting.at == at }
          }
        }
      }
    }
}

spec fn is_meeting(network: Network, segments: [SegmentId], meeting: Boundary) -> Bool {
  not meeting.inside.is_empty() and not meeting.outside.is_empty() and every id: SegmentId {
    is_here = ends_at(network, id, meeting.at)
    meeting.inside.has(id) == (is_here and segments.has(id))
      and meeting.outside.has(id) == (is_here and not is_trapped_in(network, id))
  }
}

spec fn ends_at(network: Network, id: SegmentId, at: JunctionId) -> Bool {
  network.segments.get(id) is some(segment) and (segment.from == at or segment.to == at)
}

// Returns the pockets in the order of their first segments.
pub fn find_pockets(roads: Roads, access: Access) -> List<Pocket> {
  proved require access.is_right_for(roads.network)

  // Each trapped segment is in exactly one pocket, once, and no other segment is in any.
  claim every segment in 0..roads.network.segments.size {
    result.sum(pocket => pocket.segments.count_of(segment))
      == Int(is_trapped_in(roads.network, segment))
  }

  claim every pocket in result { is_well_described(roads.network, pocket) }

  group_trapped(access, pocket_labels(roads, access)).map(segments => Pocket {
    trap: access.trap(segments),
    segments,
    boundary: boundary_of(roads, access, segments),
  })
}

// Returns a label for each segment. Trapped segments share one if they meet away from the main
// network, even if they're trapped in different ways: one reversed segment in a one-way street
// leaves no exit before it and no entrance after it, and that's one mistake.
fn pocket_labels(roads: Roads, access: Access) -> List<Size> {
  var sets = UnionFind.new()
  for junction in 0..roads.network.junction_count {
    segments = roads.segments_at(junction)
    if segments.all(segment => access.is_trapped(segment)) {
      for segment in segments { _ = sets.union(segments[0], segment) }
    }
  }

  sets.labels(roads.network.segments.size)
}

fn group_trapped(access: Access, labels: [Size]) -> List<List<SegmentId>> {
  proved require access.is_main.size == 2 * labels.size
  claim every segment in 0..labels.size {
    result.sum(group => group.count_of(segment)) == Int(access.is_trapped(segment))
  }

  claim every group in result { group.all(segment => segment < labels.size) }

  var groups = List<List<SegmentId>>(), group_of_label = Map<Size, Size>()
  for segment, label in labels {
    invariant every other in 0..labels.size {
      groups.sum(group => group.count_of(other))
        == Int(other < segment and access.is_trapped(other))
    }

    if not access.is_trapped(segment) { continue }
    if group_of_label.get(label) is some(group) {
      groups[group].push(segment)
    } else {
      group_of_label[label] = groups.size
      groups.push([segment])
    }
  }

  groups
}

fn boundary_of(roads: Roads, access: Access, segments: [SegmentId]) -> List<Boundary> {
  proved require access.is_right_for(roads.network)
  claim is_boundary_of(roads.network, segments, result)

  inside_at = group_by_end(roads.network, segments)
  var boundary = List<Boundary>()
  for at, inside in inside_at {
    invariant every meeting in boundary { is_meeting(roads.network, segments, meeting) }
    invariant every done, _ in inside_at {
      every id: SegmentId {
        if not _rest.has(done)
            and ends_at(roads.network, id, done)
            and not is_trapped_in(roads.network, id) {
          any meeting in boundary { meeting.at == done }
        }
      }
    }

    if meeting_at(roads, access, at, inside) is some(meeting) { boundary.push(meeting) }
  }

  prove every id in segments {
    every at: JunctionId {
      if ends_at(roads.network, id, at) { inside_at.has(at) }
    }
  }

  prove every id, segment in roads.network.segments {
    ends_at(roads.network, id, segment.from) and ends_at(roads.network, id, segment.to)
  }

  boundary
}

fn meeting_at(roads: Roads, access: Access, at: JunctionId, inside: [SegmentId]) -> Boundary? {
  proved require access.is_right_for(roads.network)
  claim if result is some(meeting) {
    meeting.at == at and meeting.inside == inside and not meeting.outside.is_empty()
  }

  claim every id: SegmentId {
    (result is some(meeting) and meeting.outside.has(id))
      == (ends_at(roads.network, id, at) and not is_trapped_in(roads.network, id))
  }

  outside = roads.segments_at(at).filter(segment => not access.is_trapped(segment))
  if outside.is_empty() { none } else { Boundary { at, inside, outside } }
}

fn group_by_end(network: Network, segments: [SegmentId]) -> Map<JunctionId, List<SegmentId>> {
  claim are_grouped_by_end(network, segments, result)

  var groups = Map<JunctionId, List<SegmentId>>()
  for index, id in segments {
    invariant are_grouped_by_end(network, segments[..index], groups)

    segment = network.segments[id]
    groups.get_or_insert(segment.from, []).push(id)
    groups.get_or_insert(segment.to, []).push(id)
  }

  groups
}

spec fn are_grouped_by_end(
  network: Network,
  segments: [SegmentId],
  groups: Map<JunctionId, List<SegmentId>>,
) -> Bool {
  (every _, group in groups { not group.is_empty() }) and every at: JunctionId {
    every id: SegmentId {
      (groups.get(at) is some(group) and group.has(id))
        == (segments.has(id) and ends_at(network, id, at))
    }
  }
}

// Whether these are the indexes of just the pickup points on the pocket's segments.
pub spec fn are_pickups_in(map: StreetMap, pocket: Pocket, indexes: [Size]) -> Bool {
  every index: Size {
    indexes.has(index)
      == (map.pickups.get(index) is some(pickup) and pocket.segments.has(pickup.place.segment))
  }
}

// Returns the indexes of each pocket's pickup points, in the order of the map. It goes through the
// map once for all the pockets, as there can be one for every segment.
pub fn pickups_in(map: StreetMap, pockets: [Pocket]) -> List<List<Size>> {
  claim result.size == pockets.size
  claim every index, pocket in pockets { are_pickups_in(map, pocket, result[index]) }

  if pockets.is_empty() { return [] }
  pickups_on = pickups_by_segment(map)
  pockets.map(pocket => gather_pickups(pocket, pickups_on))
}

fn gather_pickups(pocket: Pocket, pickups_on: [List<Size>]) -> List<Size> {
  claim every id in pocket.segments { id < pickups_on.size }
  claim every index: Size {
    result.has(index) == any id in pocket.segments { pickups_on[id].has(index) }
  }

  var inside = List<Size>()
  for id in pocket.segments { inside.extend(pickups_on[id]) }
  inside.sort()
  inside
}

// Whether it has the indexes of just the pickup points on each segment.
spec fn lists_pickups(pickups_on: [List<Size>], map: StreetMap) -> Bool {
  every segment, indexes in pickups_on {
    every index: Size {
      indexes.has(index) == (map.pickups.get(index)?.place.segment == segment)
    }
  }
}

fn pickups_by_segment(map: StreetMap) -> List<List<Size>> {
  claim lists_pickups(result, map)

  var pickups_on = List.filled(map.network.segments.size, List<Size>())
  for index, pickup in map.pickups { pickups_on[pickup.place.segment].push(index) }
  pickups_on
}
