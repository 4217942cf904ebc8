// Tests a change, by making it on a copy of the network and checking the whole of that afresh.
import ./access { Access, is_outside }
import ./changes { Change, Changed }
import ./circuits { find_main, is_trapped_in }
import ./edits { is_made, is_same_place, origin_of }
import ./network { Network, Place }
import ./roads { Roads }

// A change that has been made, and trapped nothing. Only this module can build one.
pub type Trial {
  changed: Changed,
  pub readonly roads: Roads,  // with the change made
  // A flag for each segment of the original network.
  pub readonly is_freed: List<Bool>,
}

pub spec fn Trial.comes_from(self, network: Network, change: Change) -> Bool {
  @changed.comes_from(network, change) and identical(@roads.network, @changed.network)
}

// Whether all that's trapped after a change is part of a segment that was trapped before it.
pub spec fn traps_nothing(before: Network, change: Change, after: Network) -> Bool {
  opaque
  every part in 0..after.segments.size {
    if is_trapped_in(after, part) {
      origin_of(before, change, part) is some(origin) and is_trapped_in(before, origin)
    }
  }
}

// Whether a segment was trapped before a change, and no part of it is afterward.
pub spec fn frees(before: Network, change: Change, after: Network, segment: Int) -> Bool {
  opaque
  is_trapped_in(before, segment) and every part in 0..after.segments.size {
    if origin_of(before, change, part) == segment { not is_trapped_in(after, part) }
  }
}

// Returns none if the change traps any part of a segment that was fine, or adds a link that's
// trapped. A segment that a join cuts in two is freed only if both parts are.
pub fn try_change(network: Network, before: Access, change: Change) -> Trial? {
  proved require before.is_right_for(network)
  claim if result is some(trial) {
    trial.comes_from(network, change) and traps_nothing(network, change, trial.roads.network)
  }

  claim if result is some(trial) {
    trial.is_freed.size == network.segments.size and every segment, is_freed in trial.is_freed {
      is_freed == frees(network, change, trial.roads.network, segment)
    }
  }

  claim if result is none {
    any after: Network {
      is_made(network, change, after) and not traps_nothing(network, change, after)
    }
  }

  changed = Changed(network, change)
  roads = Roads(changed.network)
  is_main = find_main(roads).is_main
  var is_freed = List.filled_by(network.segments.size, segment => before.is_trapped(segment))
  for part in 0..changed.network.segments.size {
    invariant every earlier in 0..part {
      if is_trapped_in(changed.network, earlier) {
        origin_of(network, change, earlier) is some(origin) and is_trapped_in(network, origin)
      }
    }

    invariant every segment, flag in is_freed {
      flag
        == (is_trapped_in(network, segment) and every earlier in 0..part {
          if origin_of(network, change, earlier) == segment {
            not is_trapped_in(changed.network, earlier)
          }
        })
    }

    if not is_outside(is_main, part) { continue }
    origin = try changed.origin(part)
    if not before.is_trapped(origin) { return none }
    is_freed[origin] = false
  }

  Trial { changed, roads, is_freed }
}

// Returns where a place of the original network is on the trial's roads.
pub fn Trial.moved(self, place: Place) -> Place {
  claim every network: Network {
    every change: Change {
      if @comes_from(network, change) {
        is_same_place(network, change, @roads.network, place, result)
      }
    }
  }

  @changed.moved(place)
}
