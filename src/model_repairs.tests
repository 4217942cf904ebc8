// The slow model's repairs, which it finds by trying every change. model.tests says what the model
// may use.
import ./changes { Change }
import ./findings { Limits }
import ./joins { Join }
import ./model { boundary, ends, ids_below, pockets, verdicts }
import ./model_drives { Pair, drive }
import ./model_joins {
  all_joins, is_at_overpass, is_beside_bridge, missing, nearest_join, overpasses, preferred_joins,
}
import ./network { Ban, Network, Place, Segment, Spot }
import ./street_map { StreetMap }

// Returns the single changes that are tried for every finding.
fn changes(map: StreetMap, max_gap: Int) -> List<Change> {
  reversals(map.network) + missing(map, preferred_joins(map, max_gap), max_gap)
}

// Returns every reversal and every missing join, however many kinds of join one gap has.
pub fn all_changes(map: StreetMap, max_gap: Int) -> List<Change> {
  reversals(map.network) + missing(map, all_joins(map, max_gap), max_gap)
}

fn reversals(network: Network) -> List<Change> {
  one_ways = ids_below(network.segments.size).filter(id => network.segments[id].is_one_way)
  one_ways.map(id => Change.reverse(id))
}

// A network that's being edited. `origins` says which of the first segments each is part of.
pub data Draft { network: Network, origins: List<Size?> }

// Returns the network as its author would leave it after making the change.
pub fn changed(network: Network, change: Change) -> Draft {
  var draft = Draft {
    network,
    origins: List.filled_by(network.segments.size, id => some(Size(id))),
  }

  match change {
    :reverse(id) => {
      was = network.segments[id]
      draft.network.segments[id] = Segment { ..was, from: was.to, to: was.from }
    }
    :join(join) => {
      from = draft.make_junction(join.first)
      to = draft.make_junction(join.second)
      draft.network.segments.push(Segment {
        from,
        to,
        is_one_way: false,
        level: 0,
        length: join.gap,
      })

      draft.origins.push(none)
    }
  }

  draft
}

fn Draft.make_junction(edit self, spot: Spot) -> Size {
  place = match spot {
    :junction(id) => return id
    :along(place) => place
  }

  (middle, added) = (@network.junction_count, @network.segments.size)
  var rest = @network.segments[place.segment], bans = Set<Ban>()
  for original in @network.bans {
    var ban = copy original
    if ban.at == rest.to and ban.from == place.segment { ban.from = added }
    if ban.at == rest.to and ban.onto == place.segment { ban.onto = added }
    bans.add(ban)
  }

  rest.from = middle
  rest.length -= place.offset
  @network.segments[place.segment].to = middle
  @network.segments[place.segment].length = place.offset
  @network = Network { junction_count: middle + 1, segments: @network.segments + [rest], bans }
  @origins.push(place.segment)
  middle
}

// Returns the segments that a change frees, or none if it traps anything new.
pub fn freed_by(network: Network, change: Change) -> List<Size>? {
  before = verdicts(network)
  was_trapped = List.filled_by(before.size, id => Size(id)).filter(id => before[id] != "fine")
  draft = changed(network, change)
  var freed = copy was_trapped
  for id, verdict in verdicts(draft.network) {
    if verdict == "fine" { continue }
    origin = try draft.origins[id]
    if not was_trapped.has(origin) { return none }
    freed.retain(other => other != origin)
  }

  freed
}

// Returns each pocket's repairs, and how many segments each frees. A pocket that the usual changes
// can't free gets those of all the changes that can, if there are any. One that still has none,
// and no boundary, may get a join from further away.
pub fn pocket_repairs(map: StreetMap, limits: Limits) -> List<List<(Change, Int)>> {
  usual = freeing_most(map.network, changes(map, limits.max_gap))
  all = freeing_most(map.network, all_changes(map, limits.max_gap))
  var chosen = List<List<(Change, Int)>>()
  for index, pocket in pockets(map.network) {
    is_missed = usual[index].first()?.1 != pocket.size and all[index].first()?.1 == pocket.size
    var repairs = if is_missed { all[index] } else { usual[index] }
    if repairs.is_empty()
        and boundary(map.network, pocket).is_empty()
        and limits.max_reach > limits.max_gap
        and far_repair(map, pocket, limits.max_gap, limits.max_reach) is some((join, count)) {
      repairs.push((Change.join(join), count))
    }

    chosen.push(repairs)
  }

  chosen
}

// Tries the join from each of a pocket's dead ends to each segment that's fine. Returns the
// shortest that frees all of it, or else the shortest that frees some, and how many segments it
// frees.
pub fn far_repair(map: StreetMap, pocket: [Size], max_gap: Int, max_reach: Int) -> (Join, Int)? {
  network = map.network
  all_verdicts = verdicts(network)
  passing = overpasses(map, max_reach)
  var tried = List<(Join, Int)>()
  for id in 0..map.junctions.size {
    [own] =
      ids_below(network.segments.size).filter(each => ends(network, each).has(id)) else continue
    if not pocket.has(own) { continue }
    for other, verdict in all_verdicts {
      join = nearest_join(map, id, other) else continue
      if verdict != "fine" or join.gap > max_reach or is_at_overpass(network, passing, join) {
        continue
      }

      if is_beside_bridge(map, join, max_gap) { continue }
      freed = freed_by(network, :join(join)) else continue
      count = pocket.count(each => freed.has(each))
      if count > 0 { tried.push((join, count)) }
    }
  }

  tried.sorted_by(((join, count)) => (count < pocket.size, join.gap)).first()
}

// Tries every change, and returns those that free the most of each pocket, and how much.
fn freeing_most(network: Network, changes: [Change]) -> List<List<(Change, Int)>> {
  outcomes = changes.map(change => (change, freed_by(network, change) else []))
  pockets(network).map(pocket => {
    counts = outcomes.map(((change, freed)) => (change, Int(pocket.count(id => freed.has(id)))))
    counts.filter(((_, count)) => count > 0 and counts.all(other => other.1 <= count))
  })
}

// Returns the longer of the drives between two places after a change, or none if it traps anything
// new.
pub fn drive_after(network: Network, change: Change, one: Place, other: Place) -> Int? {
  _ = try freed_by(network, change)
  draft = changed(network, change)
  [from, to] = [one, other].map(place => {
    length = draft.network.segments[place.segment].length
    if change == :reverse(place.segment) { return Place { ..place, offset: length - place.offset } }
    if place.offset <= length { return place }
    rest = draft.origins.find_last_where(origin => origin == place.segment) else panic("it's there")
    Place { segment: rest, offset: place.offset - length }
  }) else panic("there are two")

  max(try drive(draft.network, from, to), try drive(draft.network, to, from))
}

// Returns the usual changes that remove the detour, or if there are none, any others that do.
pub fn detour_repairs(map: StreetMap, limits: Limits, pair: Pair) -> List<(Change, Int)> {
  usual = removing(map, limits, pair, changes(map, limits.max_gap))
  if usual.is_empty() {
    removing(map, limits, pair, all_changes(map, limits.max_gap))
  } else {
    usual
  }
}

// Tries every change, and returns those that remove the detour, and the longer drive after each.
fn removing(map: StreetMap, limits: Limits, pair: Pair, tried: [Change]) -> List<(Change, Int)> {
  found = tried.filter_map(change => {
    length = try drive_after(map.network, change, pair.from.place, pair.to.place)
    if length > limits.max_drive or 2 * length > pair.there { none } else { (change, length) }
  })

  found.sorted_by(((_, length)) => length)
}
