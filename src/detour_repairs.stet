// Finds the changes that remove each detour.
import cores
import ./access { Access }
import ./changes { Change }
import ./detours { Detour }
import ./network { Ban, JunctionId, Network, Place, Spot }
import ./roads { Roads }
import ./routes { Router }
import ./trial { Trial, try_change }

// A tested change, and the longer of the two drives once it's made.
pub data Shortcut { change: Change, length: Int }

// Returns, for each detour, the changes that bring both of its drives within its target.
pub fn repair_detours(
  roads: Roads,
  access: Access,
  detours: [Detour],
  changes: [Change],
  max_drive: Int,
) -> List<List<Shortcut>> {
  proved require access.is_right_for(roads.network)
  claim every shortcuts in result {
    every shortcut in shortcuts { changes.has(shortcut.change) }
  }

  // Neighbouring detours often have one cause, so each change is made once, for all of them.
  hopeful = shortlist(roads, detours, changes, max_drive)
  outcomes = cores.map(hopeful, ((change, indexes)) => {
    trial = try_change(roads.network, access, change) else return List<(Int, Int)>()
    var router = Router(trial.roads)
    indexes.map(index => (index, longer_drive(edit router, trial, detours[index])))
  })

  var repairs = List.filled(detours.size, List<Shortcut>())
  for position, (change, _) in hopeful {
    for (index, length) in outcomes[position] {
      if length <= target(detours[index], max_drive) {
        repairs[index].push(Shortcut { change, length })
      }
    }
  }

  for edit shortcuts in repairs { shortcuts.sort_by(shortcut => shortcut.length) }
  repairs
}

// A repair has to halve the drive too, or any small shortcut would mend one that's just over the
// limit.
fn target(detour: Detour, max_drive: Int) -> Int { min(max_drive, detour.route.length / 2) }

fn longer_drive(edit router: Router, trial: Trial, detour: Detour) -> Int {
  (from, to) = (trial.moved(detour.from.place), trial.moved(detour.to.place))
  there = router.shortest(from, to) else panic("a trial traps nothing")
  back = router.shortest(to, from) else panic("a trial traps nothing")
  max(there.length, back.length)
}

// Returns the changes that are worth a trial, each with the detours that it might remove. A new
// route has to get to the change, and on from it, by roads that are open already.
fn shortlist(
  roads: Roads,
  detours: [Detour],
  changes: [Change],
  max_drive: Int,
) -> List<(Change, List<Int>)> {
  claim every entry in result { changes.has(entry.0) }

  network = roads.network
  mirror = Roads(mirrored(network))
  var forward = Router(roads), backward = Router(mirror)
  var hopeful = changes.map(change => (change, List<Int>()))
  for index, detour in detours {
    limit = target(detour, max_drive)
    (from, to) = (detour.from.place, detour.to.place)
    outward = Surroundings { centre: from, distances: forward.junctions_within(from, limit) }
    inward = Surroundings {
      centre: to,
      distances: backward.junctions_within(network.flipped(to), limit),
    }

    for edit entry in hopeful {
      if might_shorten(network, entry.0, outward, inward, limit) { entry.1.push(index) }
    }
  }

  hopeful.filter(((_, indexes)) => not indexes.is_empty())
}

// The length of the drive between a place and each junction around it.
data Surroundings { centre: Place, distances: Map<JunctionId, Int> }

// Returns a distance that the drive to any of the spots is sure to reach, or none if they're all
// too far.
fn Surroundings.least_distance(self, network: Network, spots: [Spot]) -> Int? {
  var found = List<Int>()
  for spot in spots {
    match spot {
      :junction(id) => if @distances.get(id) is some(distance) { found.push(distance) }
      :along(place) => {
        segment = network.segments[place.segment]
        if place.segment == @centre.segment { return 0 }
        if @distances.get(segment.from) is some(distance) { found.push(distance + place.offset) }
        if @distances.get(segment.to) is some(distance) {
          found.push(distance + segment.length - place.offset)
        }
      }
    }
  }

  found.min()
}

fn might_shorten(
  network: Network,
  change: Change,
  outward: Surroundings,
  inward: Surroundings,
  limit: Int,
) -> Bool {
  if change == :reverse(outward.centre.segment) or change == :reverse(inward.centre.segment) {
    return true
  }

  before = outward.least_distance(network, change.entries(network)) else return false
  after = inward.least_distance(network, change.exits(network)) else return false
  before + change.length(network) + after <= limit
}

// The network in which every legal drive runs backward.
fn mirrored(network: Network) -> Network {
  Network {
    junction_count: network.junction_count,
    segments: network.segments.map(segment => segment.reversed()),
    bans: Set.of(network.bans.map(ban => Ban { from: ban.onto, onto: ban.from, at: ban.at })),
  }
}
