// Tells which repairs or undos might free a trapped segment, from the lanes that lead to and from
// them.
import ./access { Access }
import ./changes { Change }
import ./network { SegmentId }
import ./opening { Opening }
import ./pockets { Pocket }
import ./roads { Roads, is_open, lanes_of, segment_of }

// How each lane stands to the segments that are fine, and to some that are trapped. It's only for a
// map that has a main network.
pub type Approaches {
  can_enter: List<Bool>,
  can_leave: List<Bool>,
  follows_trap: List<Bool>,
  leads_to_trap: List<Bool>,
}

pub fn Approaches.new(roads: Roads, access: Access, segments: [SegmentId]) -> Approaches {
  // Both lanes of a fine segment count, as a repair may move the main network to the other one. On
  // a plain ring road, the two directions are separate circuits.
  is_fine = open_lanes_where(roads, segment => not access.is_trapped(segment))
  trapped = Set.of(segments)
  is_trapped = open_lanes_where(roads, segment => trapped.has(segment))
  side_turns = roads.turns.filter_edges((lane, turn) => {
    not access.is_main[lane] and not access.is_main[turn.target]
  })

  Approaches {
    can_enter: roads.turns.descendants(is_fine),
    can_leave: roads.turns.ancestors(is_fine),
    follows_trap: side_turns.descendants(is_trapped),
    leads_to_trap: side_turns.ancestors(is_trapped),
  }
}

// To free a segment, an opening has to be a way that cars can get to from a segment that's fine,
// and back from. That way must also lead to the trapped segment, or on from it, without passing
// through the main network, or the segment wouldn't have needed it.
pub fn Approaches.might_free(self, roads: Roads, opening: Opening) -> Bool {
  lanes_in = opening.lanes_in(roads)
  lanes_out = opening.lanes_out(roads)
  lanes_in.any(lane => @can_enter[lane])
    and lanes_out.any(lane => @can_leave[lane])
    and (lanes_in.any(lane => @follows_trap[lane]) or lanes_out.any(lane => @leads_to_trap[lane]))
}

// Leaves out the joins that can't free the whole of any of these pockets. Each of its segments
// needs a lane that cars can get to, from the join or from a segment that's fine, and get back
// from.
pub fn might_free_all(
  roads: Roads,
  access: Access,
  pockets: [Pocket],
  joins: [Change],
) -> List<Change> {
  claim every join in result { joins.has(join) }

  if joins.is_empty() { return [] }
  is_fine = open_lanes_where(roads, segment => not access.is_trapped(segment))
  turns_back = roads.turns.reversed()
  (can_enter, can_leave) = (roads.turns.descendants(is_fine), turns_back.descendants(is_fine))
  joins.filter(join => {
    opening = join.opening(roads.network)
    exits = opening.lanes_out(roads)
    entries = opening.lanes_in(roads)

    // allow(slow-guard): There are only as many starts as lanes at the join.
    (will_enter, will_leave) = (
      roads.turns.extend_reached(copy can_enter, exits),
      turns_back.extend_reached(copy can_leave, entries),
    )
    pockets.any(pocket => {
      pocket.segments.all(id => lanes_of(id).any(lane => will_enter[lane] and will_leave[lane]))
    })
  })
}

fn open_lanes_where(roads: Roads, is_wanted: fn(SegmentId) -> Bool) -> List<Bool> {
  List.filled_by(roads.turns.node_count, lane => {
    is_open(roads.network, lane) and is_wanted(segment_of(lane))
  })
}
