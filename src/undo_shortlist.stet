// Leaves out the undos that can't mend a new finding. A trial checks the whole map, and then
// searches it twice for each detour, which is too slow to do for every edit and every detour.
import ./comparison { Comparison, NewDetour, NewPocket }
import ./detour_repairs { Surroundings, mirrored }
import ./findings { Findings }
import ./network { Network, Spot }
import ./pocket_repairs { Approaches }
import ./roads { Roads, lanes_of }
import ./routes { Router }
import ./undos { History, Site, Undo }

// An undo that's worth a trial, and the positions of the new detours that it might mend.
pub data Candidate { undo: Undo, site: Site, detours: List<Size> = [] }

pub fn shortlist(history: History, found: Findings, comparison: Comparison) -> List<Candidate> {
  if comparison.new_pockets.is_empty() and comparison.new_detours.is_empty() { return [] }
  var candidates = history.undos().map(undo => Candidate { undo, site: history.site(undo) })
  if not found.access.is_main.has(true) {
    return might_open_an_exit(found.roads, comparison.new_pockets, candidates)
  }

  add_detours(edit candidates, found, comparison.new_detours)
  trapped = comparison.new_pockets.flat_map(new => found.pockets[new.index].segments)
  approaches = Approaches(found.roads, found.access, trapped)
  candidates.filter(candidate => {
    spots = candidate.site.junctions
    not candidate.detours.is_empty() or approaches.might_free(found.roads, spots, spots)
  })
}

// With no main network, any undo might make one. But if a pocket has a newly trapped segment that
// cars can't turn off, only an undo at one of that segment's ends can free it.
fn might_open_an_exit(
  roads: Roads,
  pockets: [NewPocket],
  take candidates: List<Candidate>,
) -> List<Candidate> {
  var ends = Set<Spot>()
  for pocket in pockets {
    id = pocket.segments.first_where(id => {
      lanes_of(id).all(lane => roads.turns.successors(lane).is_empty())
    }) else return candidates

    segment = roads.network.segments[id]
    ends.extend([:junction(segment.from), :junction(segment.to)])
  }

  candidates.filter(candidate => candidate.site.junctions.any(spot => ends.has(spot)))
}

fn add_detours(edit candidates: [Candidate], found: Findings, new_detours: [NewDetour]) {
  network = found.roads.network
  mirror = Roads(mirrored(network))
  var forward = Router(found.roads), backward = Router(mirror)
  for position, new in new_detours {
    // An undo has to shorten a drive that's too long, which may only be the one back.
    detour = found.detours[new.index]
    (from, to, limit) = if detour.route.length > new.allowed.there {
      (detour.from.place, detour.to.place, new.allowed.there)
    } else {
      (detour.to.place, detour.from.place, new.allowed.back)
    }

    outward = Surroundings { centre: from, distances: forward.junctions_within(from, limit) }
    inward = Surroundings {
      centre: to,
      distances: backward.junctions_within(network.flipped(to), limit),
    }

    for edit candidate in candidates {
      if might_mend(network, candidate.site, outward, inward, limit) {
        candidate.detours.push(position)
      }
    }
  }
}

// Unless one of its points is on the site, a detour's new route has to get there, and on from
// there, by roads that are open already.
fn might_mend(
  network: Network,
  site: Site,
  outward: Surroundings,
  inward: Surroundings,
  limit: Int,
) -> Bool {
  if site.segments.has(outward.centre.segment) or site.segments.has(inward.centre.segment) {
    return true
  }

  before = outward.least_distance(network, site.junctions) else return false
  after = inward.least_distance(network, site.junctions) else return false
  before + after <= limit
}
