// A slow, plain model of README.md's rules, to compare the program with. It uses the program's
// records, and none of its functions.
import ./changes { Change }
import ./network { Ban, Network, Place, Segment, Spot }

// A car that's driving along a segment from one junction to another.
pub data Move { segment: Size, from: Size, to: Size }

pub fn moves(network: Network) -> List<Move> {
  var all = List<Move>()
  for id, segment in network.segments {
    all.push(Move { segment: id, from: segment.from, to: segment.to })
    if not segment.is_one_way {
      all.push(Move { segment: id, from: segment.to, to: segment.from })
    }
  }

  all
}

pub fn may_follow(network: Network, first: Move, next: Move) -> Bool {
  at = first.to
  is_dead_end = network.segments.count(segment => segment.from == at or segment.to == at) == 1
  next.from == at
    and (next.segment != first.segment or is_dead_end)
    and not network.bans.has(Ban { from: first.segment, onto: next.segment, at })
}

// Says, for each two moves, whether a car can make the second at some time after the first.
fn leads_to(network: Network, all: [Move]) -> List<List<Bool>> {
  var leads = all.map(first => all.map(next => may_follow(network, first, next)))
  for via in 0..all.size {
    for first in 0..all.size {
      if not leads[first][via] { continue }
      for last in 0..all.size {
        if leads[via][last] { leads[first][last] = true }
      }
    }
  }

  leads
}

// Returns what's wrong with each segment, or "fine".
pub fn verdicts(network: Network) -> List<Text> {
  all = moves(network)
  leads = leads_to(network, all)
  indexes = List.filled_by(all.size, index => index)
  var main = List<Int>(), main_segments = Set<Size>()
  for start in indexes {
    circuit = indexes.filter(other => leads[start][other] and leads[other][start])
    segments = Set.of(circuit.map(index => all[index].segment))
    if segments.size > main_segments.size { (main, main_segments) = (circuit, segments) }
  }

  List.filled_by(network.segments.size, segment => {
    own = indexes.filter(index => all[index].segment == segment)
    can_enter = own.any(index => main.any(other => leads[other][index]))
    can_leave = own.any(index => main.any(other => leads[index][other]))
    match (can_enter, can_leave) {
      _ if main_segments.has(segment) => "fine"
      (true, true) => "no way through"
      (true, false) => "no exit"
      (false, true) => "no entrance"
      (false, false) => "no entrance or exit"
    }
  })
}

// Returns the segments of each pocket.
pub fn pockets(network: Network) -> List<List<Size>> {
  is_fine = verdicts(network).map(verdict => verdict == "fine")
  ids = List.filled_by(is_fine.size, id => Size(id))
  main_junctions = ids.filter(id => is_fine[id]).flat_map(id => ends(network, id))
  var found = List<List<Size>>()
  for first in ids {
    if is_fine[first] or found.any(pocket => pocket.has(first)) { continue }
    var pocket: List<Size> = [first]
    for _ in ids {
      inner = pocket.flat_map(id => ends(network, id)).filter(end => not main_junctions.has(end))
      pocket = ids.filter(id => id == first or ends(network, id).any(end => inner.has(end)))
    }

    found.push(pocket)
  }

  found
}

fn ends(network: Network, id: Size) -> List<Size> {
  [network.segments[id].from, network.segments[id].to]
}

// A network that's being edited. `origins` says which of the first segments each is part of.
pub data Draft { network: Network, origins: List<Size?> }

// Returns the network as its author would leave it after making the change.
pub fn changed(network: Network, change: Change) -> Draft {
  var draft = Draft {
    network,
    origins: List.filled_by(network.segments.size, id => some(Size(id))),
  }

  match change {
    :reverse(id) => {
      was = network.segments[id]
      draft.network.segments[id] = Segment { ..was, from: was.to, to: was.from }
    }
    :join(join) => {
      from = draft.make_junction(join.first)
      to = draft.make_junction(join.second)
      draft.network.segments.push(Segment {
        from,
        to,
        is_one_way: false,
        level: 0,
        length: join.gap,
      })

      draft.origins.push(none)
    }
  }

  draft
}

fn Draft.make_junction(edit self, spot: Spot) -> Size {
  place = match spot {
    :junction(id) => return id
    :along(place) => place
  }

  (middle, added) = (@network.junction_count, @network.segments.size)
  var rest = @network.segments[place.segment], bans = Set<Ban>()
  for original in @network.bans {
    var ban = copy original
    if ban.at == rest.to and ban.from == place.segment { ban.from = added }
    if ban.at == rest.to and ban.onto == place.segment { ban.onto = added }
    bans.add(ban)
  }

  rest.from = middle
  rest.length -= place.offset
  @network.segments[place.segment].to = middle
  @network.segments[place.segment].length = place.offset
  @network = Network { junction_count: middle + 1, segments: @network.segments + [rest], bans }
  @origins.push(place.segment)
  middle
}

// Returns the segments that a change frees, or none if it traps anything new.
pub fn freed_by(network: Network, change: Change) -> List<Size>? {
  before = verdicts(network)
  was_trapped = List.filled_by(before.size, id => Size(id)).filter(id => before[id] != "fine")
  draft = changed(network, change)
  var freed = copy was_trapped
  for id, verdict in verdicts(draft.network) {
    if verdict == "fine" { continue }
    origin = try draft.origins[id]
    if not was_trapped.has(origin) { return none }
    freed.retain(other => other != origin)
  }

  freed
}

// Tries every change, and returns those that free the most of each pocket, and how much.
pub fn pocket_repairs(network: Network, changes: [Change]) -> List<List<(Change, Int)>> {
  outcomes = changes.map(change => (change, freed_by(network, change) else []))
  pockets(network).map(pocket => {
    counts = outcomes.map(((change, freed)) => (change, Int(pocket.count(id => freed.has(id)))))
    counts.filter(((_, count)) => count > 0 and counts.all(other => other.1 <= count))
  })
}

// Returns the length of the shortest legal drive, by improving each move's distance until none can
// be.
pub fn drive(network: Network, from: Place, to: Place) -> Int? {
  all = moves(network)
  var lengths = List<Int>(), to_end = Map<Move, Int>()
  for move in all.filter(move => move.segment == from.segment) {
    to_end[move] = network.segments[from.segment].length - passed(network, move, from)
    ahead = passed(network, move, to) - passed(network, move, from)
    if to.segment == from.segment and ahead >= 0 { lengths.push(ahead) }
  }

  var is_settled = false
  while not is_settled {
    is_settled = true
    for first, so_far in copy to_end {
      for next in all.filter(next => may_follow(network, first, next)) {
        if next.segment == to.segment { lengths.push(so_far + passed(network, next, to)) }
        total = so_far + network.segments[next.segment].length
        if to_end.get(next) is some(known) and known <= total { continue }
        to_end[next] = total
        is_settled = false
      }
    }
  }

  lengths.min()
}

// How far a move has gone when it reaches a place.
fn passed(network: Network, move: Move, place: Place) -> Int {
  segment = network.segments[move.segment]
  if move.from == segment.from { place.offset } else { segment.length - place.offset }
}

// Returns the longer of the drives between two places after a change, or none if it traps anything
// new.
pub fn drive_after(network: Network, change: Change, one: Place, other: Place) -> Int? {
  _ = try freed_by(network, change)
  draft = changed(network, change)
  [from, to] = [one, other].map(place => {
    length = draft.network.segments[place.segment].length
    if change == :reverse(place.segment) { return Place { ..place, offset: length - place.offset } }
    if place.offset <= length { return place }
    rest = draft.origins.find_last_where(origin => origin == place.segment) else panic("it's there")
    Place { segment: rest, offset: place.offset - length }
  }) else panic("there are two")

  max(try drive(draft.network, from, to), try drive(draft.network, to, from))
}
