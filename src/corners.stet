// Tells a missing join from one that would only cut a corner between roads that already meet.
import ./changes { Change }
import ./network { Network }
import ./roads { Roads, is_dead_end_in }
import ./ways { Ways, has_way_within }

// A way by road is short if it's at most this many times the gap that's allowed. A road that ends
// beside another was probably meant to join it, so from a dead end the way has to be much shorter.
const short_way_in_gaps = 20
const short_way_from_dead_end_in_gaps = 2

// Whether the change joins two places that the roads already link closely, whatever their signs and
// levels. It's written from the rules, and shares no helper with the code.
pub spec fn is_corner_cut(network: Network, change: Change, max_gap: Int) -> Bool {
  opaque
  :join(join) = change else return false
  has_dead_end = is_dead_end_in(network, join.first) or is_dead_end_in(network, join.second)
  limit = if has_dead_end { 2 * max_gap } else { 20 * max_gap }
  join.gap != 0 and has_way_within(network, join.first, join.second, limit)
}

pub fn cuts_corner(roads: Roads, change: Change, max_gap: Int) -> Bool {
  claim if is_corner_cut(roads.network, change, max_gap) { result }

  :join(join) = change else return false
  if join.gap == 0 { return false }
  has_dead_end = roads.is_dead_end(join.first) or roads.is_dead_end(join.second)
  limit = max_gap * if has_dead_end { short_way_from_dead_end_in_gaps } else { short_way_in_gaps }
  Ways(roads, join.first, limit).length_to(join.second) is some(length) and length <= limit
}
