// On a map where no car can drive in a circuit, finds the changes that might make the first one.
import graph
import ./changes { Change }
import ./roads { Lane, Roads, is_open, segment_of }

// A circuit has to take the new way that a change opens. So a car has to be able to get from one of
// that way's exits back to one of its entries, by turns that are legal already.
pub fn might_make_circuit(roads: Roads, changes: [Change]) -> List<Change> {
  claim every change in result { changes.has(change) }

  heights = lane_heights(roads)
  changes.filter(change => {
    opening = change.opening(roads.network)
    entries = opening.lanes_in(roads)
    exits = opening.lanes_out(roads)
    leads_to_any(roads, heights, lanes_after_change(roads, change, exits), entries)
  })
}

// Returns where to search from. After a reversal, one lane may lead straight back. After a join it
// takes a turn, since a join is never between spots that a segment already links.
fn lanes_after_change(roads: Roads, change: Change, exits: [Lane]) -> List<Lane> {
  match change {
    :reverse(id) => exits.filter(lane => is_open(roads.network, lane) and segment_of(lane) != id)
    :join(_) => exits.flat_map(lane => next_lanes(roads, lane))
  }
}

// Every turn leads to a lower lane, so the search can stop at the height of the lowest goal.
fn leads_to_any(roads: Roads, heights: [Int], starts: [Lane], goals: [Lane]) -> Bool {
  lowest = goals.filter(lane => is_open(roads.network, lane)).map(lane => heights[lane]).min()
    else return false
  reached = graph.reachable(starts, lane => {
    if heights[lane] > lowest { next_lanes(roads, lane) } else { [] }
  })

  goals.any(lane => reached.has(lane))
}

// Returns the most turns that a car can make from each lane.
fn lane_heights(roads: Roads) -> List<Int> {
  order = roads.turns.reverse_toposort() catch _ { panic("the map has no circuit") }
  var heights = List.filled(roads.turns.node_count, 0)
  for lane in order {
    for next in roads.turns.successors(lane) {
      heights[lane] = max(heights[lane], heights[next] + 1)
    }
  }

  heights
}

fn next_lanes(roads: Roads, lane: Lane) -> List<Lane> {
  roads.turns.successors(lane).map(next => Int(next))
}
