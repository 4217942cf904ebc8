// Leaves out the undos that can't mend a new finding. A trial checks the whole map, and then
// searches it twice for each detour, which is too slow to do for every edit and every detour.
import ./approaches { Approaches }
import ./comparison { Comparison }
import ./detours { Detour }
import ./findings { Findings }
import ./network { Spot }
import ./new_pockets { NewPocket }
import ./roads { Roads, lanes_of }
import ./routes { Drives }
import ./surroundings { LongDrive, drives_to_try }
import ./undos { History, Undo }

// An undo that's worth a trial, and the positions of the new detours that it might mend.
pub data Candidate { undo: Undo, detours: List<Size> = [] }

pub fn shortlist(history: History, found: Findings, comparison: Comparison) -> List<Candidate> {
  (pockets, detours) = (comparison.new_pockets, comparison.new_detours)
  if pockets.is_empty() and detours.is_empty() { return [] }
  if not found.access.is_main.has(true) {
    return might_open_an_exit(history, found.roads, pockets).map(undo => Candidate { undo })
  }

  undos = history.undos()
  openings = undos.map(undo => history.opening(undo))
  drives = detours.map(new => drive_to_shorten(found.detours[new.index], new.allowed))
  trapped = pockets.flat_map(new => found.pockets[new.index].segments)
  approaches = Approaches(found.roads, found.access, trapped)
  var candidates = List<Candidate>()
  for index, positions in drives_to_try(found.roads, drives, openings) {
    if not positions.is_empty() or approaches.might_free(found.roads, openings[index]) {
      candidates.push(Candidate { undo: undos[index], detours: positions })
    }
  }

  candidates
}

// With no main network, any undo might make one. But if a pocket has a newly trapped segment that
// cars can't turn off, only an undo at one of that segment's ends can free it.
fn might_open_an_exit(history: History, roads: Roads, pockets: [NewPocket]) -> List<Undo> {
  var ends = Set<Spot>()
  for pocket in pockets {
    id = pocket.segments.first_where(id => {
      lanes_of(id).all(lane => roads.turns.successors(lane).is_empty())
    }) else return history.undos()

    segment = roads.network.segments[id]
    ends.extend([:junction(segment.from), :junction(segment.to)])
  }

  history.undos().filter(undo => history.opening(undo).entries.any(spot => ends.has(spot)))
}

// An undo has to shorten a drive that's too long, which may only be the one back.
fn drive_to_shorten(detour: Detour, allowed: Drives) -> LongDrive {
  if detour.drives.there > allowed.there {
    LongDrive { from: detour.from.place, to: detour.to.place, limit: allowed.there }
  } else {
    LongDrive { from: detour.to.place, to: detour.from.place, limit: allowed.back }
  }
}
