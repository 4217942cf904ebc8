// Finds how each segment stands to the main network.
import ./circuits { MainNetwork, find_main, has_entrance, has_exit, is_trapped_in }
import ./network { Network, SegmentId }
import ./reachability { lanes_after, lanes_before }
import ./roads { Roads, lanes_of }

pub table Trap   | label: Str {
  no_exit        | "no exit"
  no_entrance    | "no entrance"
  cut_off        | "no entrance or exit"
  no_way_through | "no way through"  // Cars can get in and out, but never the same car.
}

table trap_of(can_enter: Bool, can_leave: Bool) -> Trap {
  true  | false => :no_exit
  false | true  => :no_entrance
  false | false => :cut_off
  true  | true  => :no_way_through
}

// Each list has a flag for every lane.
pub type Access {
  pub readonly is_main: List<Bool>,
  can_enter: List<Bool>,  // A car can get to the lane from the main network.
  can_leave: List<Bool>,  // A car can get from the lane to the main network.
}

// Whether it says of each segment just what the rules do.
pub spec fn Access.is_right_for(self, network: Network) -> Bool {
  @is_main.size == 2 * network.segments.size
    and @can_enter.size == @is_main.size
    and @can_leave.size == @is_main.size
    and (every segment in 0..network.segments.size {
      @is_trapped(segment) == is_trapped_in(network, segment)
    })
    and every segment in 0..network.segments.size {
      has_lane_in(@can_enter, segment) == has_entrance(network, segment)
        and has_lane_in(@can_leave, segment) == has_exit(network, segment)
    }
}

// Whether the trap's label is true of these segments, taken together.
pub spec fn is_trap_of(network: Network, segments: [SegmentId], trap: Trap) -> Bool {
  (trap is :no_entrance | :cut_off) == (every id in segments { not has_entrance(network, id) })
    and (trap is :no_exit | :cut_off) == every id in segments { not has_exit(network, id) }
}

pub fn Access.new(roads: Roads) -> Access {
  claim result.is_right_for(roads.network)

  MainNetwork { first, is_main } = find_main(roads)
  start = first else return Access { is_main, can_enter: is_main, can_leave: is_main }
  Access { is_main, can_enter: lanes_after(roads, start), can_leave: lanes_before(roads, start) }
}

pub fn Access.is_trapped(self, segment: SegmentId) -> Bool { is_outside(@is_main, segment) }

// What's wrong with a group of trapped segments, taken together.
pub fn Access.trap(self, segments: [SegmentId]) -> Trap {
  claim every network: Network {
    if @is_right_for(network) and segments.all(id => id < network.segments.size) {
      is_trap_of(network, segments, result)
    }
  }

  trap_of(
    segments.any(segment => has_lane_in(@can_enter, segment)),
    segments.any(segment => has_lane_in(@can_leave, segment)),
  )
}

// One lane in the main network is enough, since a car can stop on either side of a street.
pub fn is_outside(is_main: [Bool], segment: SegmentId) -> Bool { not has_lane_in(is_main, segment) }

fn has_lane_in(flags: [Bool], segment: SegmentId) -> Bool {
  [forward, backward] = lanes_of(segment)
  flags[forward] or flags[backward]
}
