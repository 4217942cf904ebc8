// Says what the main network is, and finds it.
import ./groups { are_linked, group_lanes, labels_groups }
import ./network { Network }
import ./reachability { goes_on, leads_to }
import ./roads { Lane, Roads, is_legal_turn }

// Whether no trip from the main network and back can use the segment, in either direction. Like the
// definitions below, it's written from the rules, and rests on nothing but the legal turns.
pub spec fn is_trapped_in(network: Network, segment: Int) -> Bool {
  opaque
  not any first in 0..2 * network.segments.size {
    begins_main_network(network, first) and is_on_round_trip(network, first, segment)
  }
}

// Whether a car can get to the segment from the main network.
pub spec fn has_entrance(network: Network, segment: Size) -> Bool {
  opaque
  any first in 0..2 * network.segments.size {
    begins_main_network(network, first)
      and (leads_to(network, first, 2 * segment) or leads_to(network, first, 2 * segment + 1))
  }
}

// Whether a car can get from the segment to the main network.
pub spec fn has_exit(network: Network, segment: Size) -> Bool {
  opaque
  any first in 0..2 * network.segments.size {
    begins_main_network(network, first)
      and (leads_to(network, 2 * segment, first) or leads_to(network, 2 * segment + 1, first))
  }
}

// Whether this is the first lane of the circuit that has the most segments.
pub spec fn begins_main_network(network: Network, first: Int) -> Bool {
  is_on_circuit(network, first) and every other in 0..2 * network.segments.size {
    if is_on_circuit(network, other) { wins(network, first, other) }
  }
}

// A tie goes to the earlier lane.
spec fn wins(network: Network, lane: Int, other: Int) -> Bool {
  (size, other_size) = (circuit_size(network, lane), circuit_size(network, other))
  size > other_size or (size == other_size and lane <= other)
}

// Whether a car can leave the lane and come back to it.
spec fn is_on_circuit(network: Network, lane: Int) -> Bool {
  any next in 0..2 * network.segments.size {
    is_legal_turn(network, lane, next) and leads_to(network, next, lane)
  }
}

spec fn circuit_size(network: Network, lane: Int) -> Int {
  range_list(0, network.segments.size).count(segment => is_on_round_trip(network, lane, segment))
}

// Whether a car can drive along the segment on a trip from the lane and back.
spec fn is_on_round_trip(network: Network, lane: Int, segment: Int) -> Bool {
  0 <= segment < network.segments.size
    and (are_linked(network, lane, 2 * segment) or are_linked(network, lane, 2 * segment + 1))
}

// The main network's first lane, if a car can drive in a circuit anywhere, and a flag for each lane
// that's in it.
pub data MainNetwork { first: Lane?, is_main: List<Bool> }

pub fn find_main(roads: Roads) -> MainNetwork {
  claim result.is_main.size == roads.turns.node_count
  claim if result.first is some(first) { 0 <= first < roads.turns.node_count }
  claim every lane in 0..roads.turns.node_count {
    begins_main_network(roads.network, lane) == (result.first == lane)
  }

  claim result.first is not none or not result.is_main.has(true)
  claim every segment in 0..roads.network.segments.size {
    is_trapped_in(roads.network, segment)
      == not (result.is_main[2 * segment] or result.is_main[2 * segment + 1])
  }

  labels = group_lanes(roads)
  first = first_of_largest(roads, labels)
  main_label = first.map(lane => labels[lane])
  MainNetwork { first, is_main: labels.map(label => label == main_label) }
}

fn first_of_largest(roads: Roads, labels: [u32]) -> Lane? {
  proved require labels_groups(roads.network, labels)
  claim is_best_before(roads.network, result, labels.size)

  sizes = group_sizes(labels)
  var first: Lane? = none, most_segments = 0
  for lane, label in labels {
    // `first` is the best of the lanes so far.
    invariant is_best_before(roads.network, first, lane)
    invariant if first is some(best) { most_segments == circuit_size(roads.network, best) }

    proof counts_its_circuit(roads.network, labels, lane)
    if first is not none and sizes[label] <= most_segments { continue }
    if stays_in_group(roads, labels, lane) { (first, most_segments) = (lane, sizes[label]) }
  }

  first
}

// Whether `first` would begin the main network if there were only the lanes before `end`.
spec fn is_best_before(network: Network, first: Lane?, end: Size) -> Bool {
  best = first else return every lane in 0..end { not is_on_circuit(network, lane) }
  0 <= best < end and is_on_circuit(network, best) and every lane in 0..end {
    if is_on_circuit(network, lane) { wins(network, best, lane) }
  }
}

fn stays_in_group(roads: Roads, labels: [u32], lane: Lane) -> Bool {
  proved require labels_groups(roads.network, labels), 0 <= lane < labels.size
  claim result == is_on_circuit(roads.network, lane)

  prove every next in 0..labels.size {
    if is_legal_turn(roads.network, lane, next) { leads_to(roads.network, lane, next) }
  } by {
    goes_on(roads.network, lane, lane, next)
  }

  roads.turns.successors(lane).any(next => labels[next] == labels[lane])
}

// Returns, for each label, the number of segments that have a lane with it.
fn group_sizes(labels: [u32]) -> List<Int> {
  claim every label, size in result { size == group_size(labels, label) }

  var sizes = List.filled(labels.size, 0)
  for segment in 0..labels.size / 2 {
    invariant every label, size in sizes {
      size == range_list(0, segment).count(each => is_in_group(labels, each, label))
    }

    (forward, backward) = (labels[2 * segment], labels[2 * segment + 1])
    sizes[forward] += 1
    if backward != forward { sizes[backward] += 1 }
  }

  sizes
}

spec fn group_size(labels: [u32], label: Int) -> Int {
  range_list(0, labels.size / 2).count(segment => is_in_group(labels, segment, label))
}

spec fn is_in_group(labels: [u32], segment: Int, label: Int) -> Bool {
  0 <= segment < labels.size / 2
    and (labels[2 * segment] == label or labels[2 * segment + 1] == label)
}

proof fn counts_its_circuit(network: Network, labels: [u32], lane: Lane) {
  require labels_groups(network, labels), 0 <= lane < labels.size
  claim circuit_size(network, lane) == group_size(labels, labels[lane])
}
