// The slow model's drives and detours. model.tests says what the model may use.
import ./detours { Obstacle }
import ./model { Move, may_follow, moves, verdicts }
import ./model_geometry { distance, position }
import ./network { Ban, Network, Place }
import ./street_map { Pickup, StreetMap }

// Returns the length of the shortest legal drive, by improving each move's distance until none can
// be.
pub fn drive(network: Network, from: Place, to: Place) -> Int? {
  all = moves(network)
  var lengths = List<Int>(), to_end = Map<Move, Int>()
  for move in all.filter(move => move.segment == from.segment) {
    to_end[move] = network.segments[from.segment].length - passed(network, move, from)
    ahead = passed(network, move, to) - passed(network, move, from)
    if to.segment == from.segment and ahead >= 0 { lengths.push(ahead) }
  }

  var is_settled = false
  while not is_settled {
    is_settled = true
    for first, so_far in copy to_end {
      for next in all.filter(next => may_follow(network, first, next)) {
        if next.segment == to.segment { lengths.push(so_far + passed(network, next, to)) }
        total = so_far + network.segments[next.segment].length
        if to_end.get(next) is some(known) and known <= total { continue }
        to_end[next] = total
        is_settled = false
      }
    }
  }

  lengths.min()
}

// How far a move has gone when it reaches a place.
fn passed(network: Network, move: Move, place: Place) -> Int {
  segment = network.segments[move.segment]
  if move.from == segment.from { place.offset } else { segment.length - place.offset }
}

// Returns the network with every one-way sign and ban taken away.
pub fn without_signs(network: Network) -> Network {
  var bare = Network { ..network, bans: Set() }
  for edit segment in bare.segments { segment.is_one_way = false }
  bare
}

// The signs that a car breaks by making a move, after the one that it made before.
fn broken_by(network: Network, previous: Move?, move: Move) -> List<Obstacle> {
  var broken = List<Obstacle>()
  if previous is some(first) {
    turn = Ban { from: first.segment, onto: move.segment, at: move.from }
    if network.bans.has(turn) { broken.push(:banned(turn)) }
  }

  segment = network.segments[move.segment]
  if segment.is_one_way and move.from == segment.to { broken.push(:one_way(move.segment)) }
  broken
}

// Returns the length of the shortest drive that breaks just these signs, in this order. It improves
// the distance to each move's end, for each number of signs broken, until none can be.
pub fn drive_breaking(network: Network, from: Place, to: Place, signs: [Obstacle]) -> Int? {
  bare = without_signs(network)
  all = moves(bare)
  var lengths = List<Int>(), to_end = Map<(Move, Size), Int>()
  for move in all.filter(move => move.segment == from.segment) {
    broken = broken_by(network, none, move)
    if signs.first_items(broken.size) != broken { continue }
    to_end[(move, broken.size)] = network.segments[from.segment].length - passed(bare, move, from)
    ahead = passed(bare, move, to) - passed(bare, move, from)
    if to.segment == from.segment and ahead >= 0 and broken == signs { lengths.push(ahead) }
  }

  var is_settled = false
  while not is_settled {
    is_settled = true
    for (first, count), so_far in copy to_end {
      for next in all.filter(next => may_follow(bare, first, next)) {
        broken = broken_by(network, first, next)
        if signs[count..].first_items(broken.size) != broken { continue }
        state = (next, Size(count + broken.size))
        if next.segment == to.segment and state.1 == signs.size {
          lengths.push(so_far + passed(bare, next, to))
        }

        total = so_far + network.segments[next.segment].length
        if to_end.get(state) is some(known) and known <= total { continue }
        to_end[state] = total
        is_settled = false
      }
    }
  }

  lengths.min()
}

// Two pickup points that make a detour, and the lengths of the drives between them.
pub data Pair { from: Pickup, to: Pickup, distance: Int, there: Int, back: Int }

// Tries every pair of pickup points.
pub fn detours(map: StreetMap, max_distance: Int, max_drive: Int) -> List<Pair> {
  all_verdicts = verdicts(map.network)
  fine = map.pickups.filter(pickup => all_verdicts[pickup.place.segment] == "fine")
  var pairs = List<Pair>()
  for index, one in fine {
    for other in fine[index + 1..] {
      there = drive(map.network, one.place, other.place) else panic("both are fine")
      back = drive(map.network, other.place, one.place) else panic("both are fine")
      apart = distance(position(map, one.place), position(map, other.place))
      if apart > max_distance or max(there, back) <= max_drive { continue }
      pairs.push(
        if back > there {
          Pair { from: other, to: one, distance: apart, there: back, back: there }
        } else {
          Pair { from: one, to: other, distance: apart, there, back }
        }
      )
    }
  }

  pairs.sorted_by(pair => -pair.there)
}
