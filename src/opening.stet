// What a repair or an undo would open to cars. That's enough to tell that most of them can't mend a
// finding, without the trial that checks the whole map.
import ./network { SegmentId, Spot }
import ./roads { Lane, Roads }

// Any drive that it makes possible either starts or ends on one of `segments`, or goes from one of
// `entries` to one of `exits`, which takes at least `least_length`.
pub data Opening {
  segments: List<SegmentId> = [],
  entries: List<Spot>,
  exits: List<Spot>,
  least_length: Int = 0,
}

pub fn Opening.lanes_in(self, roads: Roads) -> List<Lane> {
  @entries.flat_map(spot => roads.lanes_to(spot))
}

pub fn Opening.lanes_out(self, roads: Roads) -> List<Lane> {
  @exits.flat_map(spot => roads.lanes_from(spot))
}
