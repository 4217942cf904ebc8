// Tests a change, by making it on a copy of the network and checking the whole of that afresh.
import ./access { Access, is_outside, main_lanes }
import ./changes { Change, Changed }
import ./network { Network, SegmentId }
import ./roads { Roads }

// A change that has been made, and trapped nothing. Only this module can build one.
pub type Trial {
  pub readonly change: Change,
  pub readonly freed: List<SegmentId>,  // the segments that were trapped, and no longer are
}

// Returns none if the change traps a segment that was fine.
pub fn try_change(network: Network, before: Access, change: Change) -> Trial? {
  changed = Changed(network, change)
  is_main = main_lanes(Roads(changed.network).turns)
  var freed = List<SegmentId>()
  for segment in 0..network.segments.size {
    is_trapped = is_outside(is_main, segment)
    if is_trapped and not before.is_trapped(segment) { return none }
    if before.is_trapped(segment) and not is_trapped { freed.push(segment) }
  }

  Trial { change, freed }
}
