// A slow, plain model of README.md's rules, to compare the program with. This file has the turns
// and the pockets, and model_geometry, model_drives, model_joins and model_repairs have the rest.
// They use the program's records, and none of its functions.
import ./network { Ban, Network }
import ./pockets { Boundary }

// A car that's driving along a segment from one junction to another.
pub data Move { segment: Size, from: Size, to: Size }

pub fn moves(network: Network) -> List<Move> {
  var all = List<Move>()
  for id, segment in network.segments {
    all.push(Move { segment: id, from: segment.from, to: segment.to })
    if not segment.is_one_way {
      all.push(Move { segment: id, from: segment.to, to: segment.from })
    }
  }

  all
}

pub fn may_follow(network: Network, first: Move, next: Move) -> Bool {
  at = first.to
  is_dead_end = network.segments.count(segment => segment.from == at or segment.to == at) == 1
  next.from == at
    and (next.segment != first.segment or is_dead_end)
    and not network.bans.has(Ban { from: first.segment, onto: next.segment, at })
}

// Says, for each two moves, whether a car can make the second at some time after the first.
fn leads_to(network: Network, all: [Move]) -> List<List<Bool>> {
  var leads = all.map(first => all.map(next => may_follow(network, first, next)))
  for via in 0..all.size {
    for first in 0..all.size {
      if not leads[first][via] { continue }
      for last in 0..all.size {
        if leads[via][last] { leads[first][last] = true }
      }
    }
  }

  leads
}

// Returns what's wrong with each segment, or "fine".
pub fn verdicts(network: Network) -> List<Text> {
  all = moves(network)
  leads = leads_to(network, all)
  indexes = List.filled_by(all.size, index => index)
  var main = List<Int>(), main_segments = Set<Size>()
  for start in indexes {
    circuit = indexes.filter(other => leads[start][other] and leads[other][start])
    segments = Set.of(circuit.map(index => all[index].segment))
    if segments.size > main_segments.size { (main, main_segments) = (circuit, segments) }
  }

  List.filled_by(network.segments.size, segment => {
    own = indexes.filter(index => all[index].segment == segment)
    can_enter = own.any(index => main.any(other => leads[other][index]))
    can_leave = own.any(index => main.any(other => leads[index][other]))
    match (can_enter, can_leave) {
      _ if main_segments.has(segment) => "fine"
      (true, true) => "no way through"
      (true, false) => "no exit"
      (false, true) => "no entrance"
      (false, false) => "no entrance or exit"
    }
  })
}

// Returns the segments of each pocket.
pub fn pockets(network: Network) -> List<List<Size>> {
  is_fine = verdicts(network).map(verdict => verdict == "fine")
  ids = List.filled_by(is_fine.size, id => Size(id))
  main_junctions = ids.filter(id => is_fine[id]).flat_map(id => ends(network, id))
  var found = List<List<Size>>()
  for first in ids {
    if is_fine[first] or found.any(pocket => pocket.has(first)) { continue }
    var pocket: List<Size> = [first]
    for _ in ids {
      inner = pocket.flat_map(id => ends(network, id)).filter(end => not main_junctions.has(end))
      pocket = ids.filter(id => id == first or ends(network, id).any(end => inner.has(end)))
    }

    found.push(pocket)
  }

  found
}

// Returns the junctions where a pocket meets segments that are fine.
pub fn boundary(network: Network, pocket: [Size]) -> List<Boundary> {
  all_verdicts = verdicts(network)
  fine = ids_below(all_verdicts.size).filter(id => all_verdicts[id] == "fine")
  Set.of(pocket.flat_map(id => ends(network, id))).filter_map(at => {
    inside = pocket.filter(id => ends(network, id).has(at))
    outside = fine.filter(id => ends(network, id).has(at))
    if outside.is_empty() { none } else { Boundary { at, inside, outside } }
  })
}

pub fn ends(network: Network, id: Size) -> List<Size> {
  [network.segments[id].from, network.segments[id].to]
}

pub fn ids_below(count: Size) -> List<Size> { List.filled_by(count, id => Size(id)) }
