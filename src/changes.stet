// The single changes to a map that might repair it.
import ./edits { cut_at, cuts_of, is_cut, is_made, makes_junction }
import ./joins { Join }
import ./network { Ban, JunctionId, Network, Place, Segment, SegmentId, Spot }
import ./opening { Opening }

pub type Change = reverse(SegmentId) | join(Join)

pub fn reversals(network: Network) -> List<Change> {
  claim every change in result { change is :reverse(_) }
  claim every id, segment in network.segments { result.has(:reverse(id)) == segment.is_one_way }

  var found = List<Change>()
  for id, segment in network.segments {
    if segment.is_one_way { found.push(:reverse(id)) }
  }

  found
}

// A copy of a network, with one change made. Its segments keep their ids, and new ones come last.
pub type Changed {
  pub readonly network: Network,
  change: Change,
  first_new: SegmentId,
  cuts: List<Place> = [],  // Each cut added a segment, for the part that lies beyond it.
}

pub spec fn Changed.comes_from(self, network: Network, change: Change) -> Bool {
  is_made(network, change, @network)
    and @change == change
    and @first_new == network.segments.size
    and @cuts == cuts_of(change)
}

pub fn Changed.new(take network: Network, change: Change) -> Changed {
  claim result.comes_from(old network, change)

  var changed = Changed { first_new: network.segments.size, network, change }
  match change {
    :reverse(id) => changed.network.segments[id] = changed.network.segments[id].reversed()
    :join(join) => changed.add_link(join)
  }

  changed
}

// Returns the segment of the original network that this one is all or part of. A link has none.
pub fn Changed.origin(self, id: SegmentId) -> SegmentId? {
  if id < @first_new { id } else { @cuts.get(id - @first_new)?.segment }
}

// Returns where a place of the original network is now.
pub fn Changed.moved(self, place: Place) -> Place {
  if @change == :reverse(place.segment) { return @network.flipped(place) }
  for index, cut in @cuts {
    if cut.segment == place.segment and place.offset > cut.offset {
      return Place { segment: @first_new + index, offset: place.offset - cut.offset }
    }
  }

  place
}

fn Changed.add_link(edit self, join: Join) {
  claim is_made(old @network, :join(join), @network)
  claim @cuts == old @cuts + cuts_of(:join(join))

  from = @junction_at(join.first)
  to = @junction_at(join.second)
  link = Segment { from, to, is_one_way: false, level: join.level, length: join.gap }
  @network.segments.push(link)
}

fn Changed.junction_at(edit self, spot: Spot) -> JunctionId {
  claim makes_junction(old @network, spot, result, @network)
  claim @cuts == old @cuts + cut_at(spot)

  match spot {
    :junction(id) => id
    :along(place) => @cut(place)
  }
}

// Cuts a segment in two at a new junction. The bans at its far end move to the new second part.
fn Changed.cut(edit self, place: Place) -> JunctionId {
  claim is_cut(old @network, place, @network)

  whole = @network.segments[place.segment]
  junction = @network.junction_count
  second_part = @network.segments.size
  @network.junction_count += 1
  @network.segments[place.segment] = Segment { ..whole, to: junction, length: place.offset }
  @network.segments.push(Segment { ..whole, from: junction, length: whole.length - place.offset })
  @network.bans = Set.of(@network.bans.map(ban => {
    if ban.at == whole.to { renumbered(ban, place.segment, second_part) } else { ban }
  }))

  @cuts.push(place)
  junction
}

fn renumbered(ban: Ban, was: SegmentId, now: SegmentId) -> Ban {
  Ban {
    from: if ban.from == was { now } else { ban.from },
    onto: if ban.onto == was { now } else { ban.onto },
    at: ban.at,
  }
}

pub fn Change.opening(self, network: Network) -> Opening {
  match self {
    :reverse(id) => {
      segment = network.segments[id]
      Opening {
        segments: [id],
        entries: [:junction(segment.to)],
        exits: [:junction(segment.from)],
        least_length: segment.length,
      }
    }
    :join(join) => {
      ends: List<Spot> = [join.first, join.second]
      Opening { entries: ends, exits: ends, least_length: join.gap }
    }
  }
}
