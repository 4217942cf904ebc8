// Finds the main network, and how each segment stands to it.
import graph { Graph }
import ./network { SegmentId }
import ./reach { lanes_after, lanes_before }
import ./roads { Roads, lanes_of, segment_of }

pub table Trap   | label: Str {
  no_exit        | "no exit"
  no_entrance    | "no entrance"
  cut_off        | "no entrance or exit"
  no_way_through | "no way through"  // Cars can get in and out, but never the same car.
}

table trap_of(can_enter: Bool, can_leave: Bool) -> Trap {
  true  | false => :no_exit
  false | true  => :no_entrance
  false | false => :cut_off
  true  | true  => :no_way_through
}

// Each list has a flag for every lane.
pub type Access {
  pub readonly is_main: List<Bool>,
  can_enter: List<Bool>,  // A car can get to the lane from the main network.
  can_leave: List<Bool>,  // A car can get from the lane to the main network.
}

pub fn Access.new(roads: Roads) -> Access {
  is_main = main_lanes(roads.turns)
  first = is_main.find(true) else return Access { is_main, can_enter: is_main, can_leave: is_main }
  Access { is_main, can_enter: lanes_after(roads, first), can_leave: lanes_before(roads, first) }
}

pub fn Access.is_trapped(self, segment: SegmentId) -> Bool { is_outside(@is_main, segment) }

// What's wrong with a group of trapped segments, taken together.
pub fn Access.trap(self, segments: [SegmentId]) -> Trap {
  trap_of(
    segments.any(segment => lanes_of(segment).any(lane => @can_enter[lane])),
    segments.any(segment => lanes_of(segment).any(lane => @can_leave[lane])),
  )
}

// One lane in the main network is enough, since a car can stop on either side of a street.
pub fn is_outside(is_main: [Bool], segment: SegmentId) -> Bool {
  not lanes_of(segment).any(lane => is_main[lane])
}

// Flags the lanes of the main network. Of the groups of lanes that all lead to each other, that's
// the one with the most segments, or in a tie, with the earliest lane. If a car can't drive in a
// circuit anywhere, no lane is flagged.
pub fn main_lanes(turns: Graph) -> List<Bool> {
  groups = turns.strongly_connected_components()
  var segment_counts = List.filled(groups.count, 0)
  for lane, group in groups.labels {
    first_lane = lanes_of(segment_of(lane))[0]
    if lane == first_lane or groups.labels[first_lane] != group { segment_counts[group] += 1 }
  }

  // A lane never turns into itself, so a group of one isn't a circuit.
  var main: u32? = none, most_segments = 0
  for group in groups.labels {
    if groups.members(group).size > 1 and segment_counts[group] > most_segments {
      main = group
      most_segments = segment_counts[group]
    }
  }

  groups.labels.map(group => group == main)
}
