// Tests a change, by making it on a copy of the network and checking the whole of that afresh.
import ./access { Access, is_outside }
import ./changes { Change, Changed }
import ./circuits { find_main }
import ./network { Network, Place, SegmentId }
import ./roads { Roads }

// A change that has been made, and trapped nothing. Only this module can build one.
pub type Trial {
  changed: Changed,
  pub readonly roads: Roads,            // with the change made
  pub readonly freed: List<SegmentId>,  // the segments that were trapped, and no longer are
}

// Returns none if the change traps any part of a segment that was fine, or adds a link that's
// trapped. A segment that a join cuts in two is freed only if both parts are.
pub fn try_change(network: Network, before: Access, change: Change) -> Trial? {
  changed = Changed(network, change)
  roads = Roads(changed.network)
  is_main = find_main(roads).is_main
  var is_still_trapped = List.filled(network.segments.size, false)
  for segment in 0..changed.network.segments.size {
    if not is_outside(is_main, segment) { continue }
    origin = try changed.origin(segment)
    if not before.is_trapped(origin) { return none }
    is_still_trapped[origin] = true
  }

  var freed = List<SegmentId>()
  for segment, is_trapped in is_still_trapped {
    if before.is_trapped(segment) and not is_trapped { freed.push(segment) }
  }

  Trial { changed, roads, freed }
}

// Returns where a place of the original network is on the trial's roads.
pub fn Trial.moved(self, place: Place) -> Place { @changed.moved(place) }
