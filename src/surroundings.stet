// Tells which repairs or undos might shorten a drive, from the roads around each of its ends.
import ./network { Ban, JunctionId, Network, Place, Spot }
import ./opening { Opening }
import ./roads { Roads }
import ./routes { Router }

// A drive that has to be brought within `limit`.
pub data LongDrive { from: Place, to: Place, limit: Int }

// Returns, for each opening, the indexes of the drives that it might bring within their limits.
pub fn drives_to_try(roads: Roads, drives: [LongDrive], openings: [Opening]) -> List<List<Size>> {
  network = roads.network
  mirror = Roads(mirrored(network))
  var forward = Router(roads), backward = Router(mirror)
  var indexes = List.filled(openings.size, List<Size>())
  for index, drive in drives {
    LongDrive { from, to, limit } = drive
    outward = Surroundings { centre: from, distances: forward.junctions_within(from, limit) }
    inward = Surroundings {
      centre: to,
      distances: backward.junctions_within(network.flipped(to), limit),
    }

    for position, opening in openings {
      if might_shorten(network, opening, outward, inward, limit) { indexes[position].push(index) }
    }
  }

  indexes
}

// Unless it starts or ends on a segment that changes, a new route has to get to the opening, and on
// from it, by roads that are open already.
fn might_shorten(
  network: Network,
  opening: Opening,
  outward: Surroundings,
  inward: Surroundings,
  limit: Int,
) -> Bool {
  if opening.segments.any(id => id == outward.centre.segment or id == inward.centre.segment) {
    return true
  }

  before = outward.least_distance(network, opening.entries) else return false
  after = inward.least_distance(network, opening.exits) else return false
  before + opening.least_length + after <= limit
}

// The length of the drive between a place and each junction around it.
data Surroundings { centre: Place, distances: Map<JunctionId, Int> }

// Returns a distance that the drive to any of the spots is sure to reach, or none if they're all
// too far.
fn Surroundings.least_distance(self, network: Network, spots: [Spot]) -> Int? {
  var found = List<Int>()
  for spot in spots {
    match spot {
      :junction(id) => if @distances.get(id) is some(distance) { found.push(distance) }
      :along(place) => {
        segment = network.segments[place.segment]
        if place.segment == @centre.segment { return 0 }
        if @distances.get(segment.from) is some(distance) { found.push(distance + place.offset) }
        if @distances.get(segment.to) is some(distance) {
          found.push(distance + segment.length - place.offset)
        }
      }
    }
  }

  found.min()
}

// The network in which every legal drive runs backward.
fn mirrored(network: Network) -> Network {
  Network {
    junction_count: network.junction_count,
    segments: network.segments.map(segment => segment.reversed()),
    bans: Set.of(network.bans.map(ban => Ban { from: ban.onto, onto: ban.from, at: ban.at })),
  }
}
