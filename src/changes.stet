// The single changes to a map that might repair it.
import ./network { Network, Segment, SegmentId }
import ./roads { Lane, Roads, opposite }

pub type Change = reverse(SegmentId)

pub fn reversals(network: Network) -> List<Change> {
  var found = List<Change>()
  for id, segment in network.segments {
    if segment.is_one_way { found.push(:reverse(id)) }
  }

  found
}

// A copy of a network, with one change made.
pub type Changed { pub readonly network: Network }

pub fn Changed.new(take network: Network, change: Change) -> Changed {
  var changed = Changed { network }
  match change {
    :reverse(id) => changed.reverse(id)
  }

  changed
}

fn Changed.reverse(edit self, id: SegmentId) {
  segment = @network.segments[id]
  @network.segments[id] = Segment { ..segment, from: segment.to, to: segment.from }
}

// The lanes that could bring a car to the new way that a change opens.
pub fn Change.entries(self, roads: Roads) -> List<Lane> {
  match self {
    :reverse(id) => roads.lanes_from(roads.network.segments[id].to).map(opposite)
  }
}

// The lanes that could take a car on from that new way.
pub fn Change.exits(self, roads: Roads) -> List<Lane> {
  match self {
    :reverse(id) => roads.lanes_from(roads.network.segments[id].from)
  }
}
