// Finds the changes that remove each detour.
import cores
import ./access { Access }
import ./changes { Change }
import ./detours { Detour }
import ./edits { is_made, is_same_place }
import ./join_rules { avoids_corners_and_bridges }
import ./network { Network, Place }
import ./repair_search { RepairSearch }
import ./roads { Roads }
import ./routes { Router, has_drive_within }
import ./surroundings { LongDrive, drives_to_try }
import ./trial { traps_nothing, try_change }

// A tested change, and the longer of the two drives once it's made.
pub data Shortcut { change: Change, length: Int }

// Whether making the change traps nothing, and lets a car drive between the detour's points, each
// way, in no more than the length that the shortcut gives.
spec fn shortens(network: Network, detour: Detour, shortcut: Shortcut) -> Bool {
  opaque
  change = shortcut.change
  any after: Network {
    is_made(network, change, after) and traps_nothing(network, change, after) and any from: Place {
      any to: Place {
        is_same_place(network, change, after, detour.from.place, from)
          and is_same_place(network, change, after, detour.to.place, to)
          and has_drive_within(after, from, to, shortcut.length)
          and has_drive_within(after, to, from, shortcut.length)
      }
    }
  }
}

// Whether the shortcut works, and brings both drives within the limit and to half or less.
pub spec fn mends_detour(
  network: Network,
  detour: Detour,
  shortcut: Shortcut,
  max_drive: Int,
) -> Bool {
  shortens(network, detour, shortcut)
    and shortcut.length <= max_drive
    and shortcut.length <= detour.drives.there / 2
}

// Returns, for each detour, the changes that mend it, or if there are none, the fallbacks that do.
pub fn repair_detours(
  search: RepairSearch,
  detours: [Detour],
  changes: [Change],
  fallbacks: [Change],
  max_drive: Int,
) -> List<List<Shortcut>> {
  claim result.size == detours.size
  claim every index, shortcuts in result {
    every shortcut in shortcuts {
      (changes.has(shortcut.change) or fallbacks.has(shortcut.change))
        and avoids_corners_and_bridges(search.map(), shortcut.change, search.max_gap())
        and mends_detour(search.map().network, detours[index], shortcut, max_drive)
    }
  }

  var repairs = find_shortcuts(search, detours, changes, max_drive)
  unmended = List.filled_by(detours.size, index => index).filter(index => repairs[index].is_empty())
  retried = find_shortcuts(search, unmended.map(index => detours[index]), fallbacks, max_drive)
  for position, index in unmended { repairs[index] = retried[position] }
  repairs
}

// Returns, for each detour, the changes that bring both of its drives within its target.
fn find_shortcuts(
  search: RepairSearch,
  detours: [Detour],
  changes: [Change],
  max_drive: Int,
) -> List<List<Shortcut>> {
  claim result.size == detours.size
  claim every index, shortcuts in result {
    every shortcut in shortcuts {
      changes.has(shortcut.change)
        and avoids_corners_and_bridges(search.map(), shortcut.change, search.max_gap())
        and mends_detour(search.map().network, detours[index], shortcut, max_drive)
    }
  }

  if detours.is_empty() or changes.is_empty() { return List.filled(detours.size, []) }

  // Neighbouring detours often have one cause, so each change is made once, for all of them.
  hopeful = shortlist(search.roads(), detours, changes, max_drive)
    .filter(((change, _)) => search.rules.allow(change))
  outcomes = cores.map(hopeful, ((change, indexes)) => {
    try_on_detours(search.map().network, search.access, detours, indexes, change)
  })

  var repairs = List.filled(detours.size, List<Shortcut>())
  for outcome in outcomes {
    for (index, shortcut) in outcome {
      if shortcut.length <= target(detours[index], max_drive) { repairs[index].push(shortcut) }
    }
  }

  for edit shortcuts in repairs { shortcuts.sort_by(shortcut => shortcut.length) }
  repairs
}

// Returns what the change does to each of the detours at `indexes`, unless it traps something.
fn try_on_detours(
  network: Network,
  access: Access,
  detours: [Detour],
  indexes: [Size],
  change: Change,
) -> List<(Int, Shortcut)> {
  proved require access.is_right_for(network)
  claim every (index, shortcut) in result {
    0 <= index < detours.size
      and shortcut.change == change
      and shortens(network, detours[index], shortcut)
  }

  trial = try_change(network, access, change) else return []
  var router = Router(trial.roads), shortcuts = List<(Int, Shortcut)>()
  for index in indexes {
    (from, to) = (trial.moved(detours[index].from.place), trial.moved(detours[index].to.place))
    shortcuts.push((index, Shortcut { change, length: router.longer_drive(from, to) }))
  }

  shortcuts
}

// A repair has to halve the drive too, or any small shortcut would mend one that's just over the
// limit.
fn target(detour: Detour, max_drive: Int) -> Int { min(max_drive, detour.drives.there / 2) }

// Returns the changes that are worth a trial, each with the detours that it might remove.
fn shortlist(
  roads: Roads,
  detours: [Detour],
  changes: [Change],
  max_drive: Int,
) -> List<(Change, List<Size>)> {
  claim every entry in result { changes.has(entry.0) }

  drives = detours.map(detour => {
    LongDrive { from: detour.from.place, to: detour.to.place, limit: target(detour, max_drive) }
  })

  openings = changes.map(change => change.opening(roads.network))
  var hopeful = List<(Change, List<Size>)>()
  for position, indexes in drives_to_try(roads, drives, openings) {
    if not indexes.is_empty() { hopeful.push((changes[position], indexes)) }
  }

  hopeful
}
