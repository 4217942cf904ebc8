// Finds the changes that reconnect each pocket.
import cores
import ./access { Access }
import ./changes { Change }
import ./network { SegmentId }
import ./pockets { Pocket }
import ./roads { Roads, is_open, segment_of }
import ./trial { try_change }

// A tested change, and how many of one pocket's segments it frees.
pub data Repair { change: Change, freed_count: Int }

// Returns, for each pocket, the changes that free the most of it. Those reconnect all of it, unless
// it has a second mistake that no single change can mend as well.
pub fn repair_pockets(
  roads: Roads,
  access: Access,
  pockets: [Pocket],
  changes: [Change],
) -> List<List<Repair>> {
  claim every repairs in result {
    every repair in repairs { changes.has(repair.change) }
  }

  var pocket_of = Map<SegmentId, Int>()
  for index, pocket in pockets {
    for segment in pocket.segments { pocket_of[segment] = index }
  }

  hopeful = if pockets.is_empty() { [] } else { shortlist(roads, access, changes) }
  outcomes = cores.map(hopeful, change => {
    var freed_counts = Map<Int, Int>()
    if try_change(roads.network, access, change) is some(trial) {
      for segment in trial.freed {
        freed_counts.increment(pocket_of.get(segment) else panic("a trapped segment has a pocket"))
      }
    }

    freed_counts
  })

  var repairs = List.filled(pockets.size, List<Repair>())
  for index, change in hopeful {
    for pocket, freed_count in outcomes[index] {
      repairs[pocket].push(Repair { change, freed_count })
    }
  }

  repairs.map(freeing_most)
}

fn freeing_most(repairs: [Repair]) -> List<Repair> {
  most = repairs.map(repair => repair.freed_count).max()
  repairs.filter(repair => repair.freed_count == most)
}

// A trial checks the whole map, so this leaves out the changes that can't free anything. To free a
// segment, a change has to open a way that cars can get to from a segment that's fine, and back
// from. That way must also lead to the trapped segment, or on from it, without passing through the
// main network, or the segment wouldn't have needed it.
fn shortlist(roads: Roads, access: Access, changes: [Change]) -> List<Change> {
  claim every change in result { changes.has(change) }

  // With no main network, any change may be the one that makes the first circuit.
  if not access.is_main.has(true) { return copy changes }

  // Both lanes of a fine segment count, as a repair may move the main network to the other one. On
  // a plain ring road, the two directions are separate circuits.
  is_fine = open_lanes_where(roads, segment => not access.is_trapped(segment))
  can_enter = roads.turns.descendants(is_fine)
  can_leave = roads.turns.ancestors(is_fine)

  is_trapped = open_lanes_where(roads, segment => access.is_trapped(segment))
  side_turns = roads.turns.filter_edges((lane, turn) => {
    not access.is_main[lane] and not access.is_main[turn.target]
  })

  follows_trap = side_turns.descendants(is_trapped)
  leads_to_trap = side_turns.ancestors(is_trapped)
  changes.filter(change => {
    entries = change.entries(roads.network).flat_map(spot => roads.lanes_to(spot))
    exits = change.exits(roads.network).flat_map(spot => roads.lanes_from(spot))
    entries.any(lane => can_enter[lane])
      and exits.any(lane => can_leave[lane])
      and (entries.any(lane => follows_trap[lane]) or exits.any(lane => leads_to_trap[lane]))
  })
}

fn open_lanes_where(roads: Roads, is_wanted: fn(SegmentId) -> Bool) -> List<Bool> {
  List.filled_by(roads.turns.node_count, lane => {
    is_open(roads.network, lane) and is_wanted(segment_of(lane))
  })
}
