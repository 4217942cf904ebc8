// Groups the trapped segments into pockets, and finds where each meets the main network.
import graph { UnionFind }
import ./access { Access, Trap }
import ./circuits { is_trapped_in }
import ./network { JunctionId, SegmentId }
import ./roads { Roads }

pub data Pocket { trap: Trap, segments: List<SegmentId>, boundary: List<Boundary> }

// A junction where segments of a pocket meet segments of the main network.
pub data Boundary { at: JunctionId, inside: List<SegmentId>, outside: List<SegmentId> }

// Returns the pockets in the order of their first segments.
pub fn find_pockets(roads: Roads, access: Access) -> List<Pocket> {
  proved require access.is_right_for(roads.network)

  // Each trapped segment is in exactly one pocket, once, and no other segment is in any.
  claim every segment in 0..roads.network.segments.size {
    result.sum(pocket => pocket.segments.count_of(segment))
      == Int(is_trapped_in(roads.network, segment))
  }

  group_trapped(access, pocket_labels(roads, access)).map(segments => Pocket {
    trap: access.trap(segments),
    segments,
    boundary: boundary_of(roads, access, segments),
  })
}

// Returns a label for each segment. Trapped segments share one if they meet away from the main
// network, even if they're trapped in different ways: one reversed segment in a one-way street
// leaves no exit before it and no entrance after it, and that's one mistake.
fn pocket_labels(roads: Roads, access: Access) -> List<Size> {
  var sets = UnionFind.new()
  for junction in 0..roads.network.junction_count {
    segments = roads.segments_at(junction)
    if segments.all(segment => access.is_trapped(segment)) {
      for segment in segments { _ = sets.union(segments[0], segment) }
    }
  }

  sets.labels(roads.network.segments.size)
}

fn group_trapped(access: Access, labels: [Size]) -> List<List<SegmentId>> {
  proved require access.is_main.size == 2 * labels.size
  claim every segment in 0..labels.size {
    result.sum(group => group.count_of(segment)) == Int(access.is_trapped(segment))
  }

  var groups = List<List<SegmentId>>(), group_of_label = Map<Size, Size>()
  for segment, label in labels {
    invariant every other in 0..labels.size {
      groups.sum(group => group.count_of(other))
        == Int(other < segment and access.is_trapped(other))
    }

    if not access.is_trapped(segment) { continue }
    if group_of_label.get(label) is some(group) {
      groups[group].push(segment)
    } else {
      group_of_label[label] = groups.size
      groups.push([segment])
    }
  }

  groups
}

fn boundary_of(roads: Roads, access: Access, segments: [SegmentId]) -> List<Boundary> {
  var inside_at = Map<JunctionId, List<SegmentId>>()
  for id in segments {
    segment = roads.network.segments[id]
    for end in [segment.from, segment.to] { inside_at.get_or_insert(end, []).push(id) }
  }

  inside_at.filter_map((at, inside) => {
    outside = roads.segments_at(at).filter(segment => not access.is_trapped(segment))
    if outside.is_empty() { none } else { Boundary { at, inside, outside } }
  })
}
