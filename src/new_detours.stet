// Tells a new detour from one that's standing, by its points' drives on an earlier map.
import ./detours { Detour }
import ./findings { Findings }
import ./network { Place }
import ./routes { Drives, Router }
import ./street_map { StreetMap }

pub data NewDetour {
  index: Size,
  allowed: Drives,  // Drives that are no longer would make a standing detour, or none at all.
  earlier_longer_drive: Int?,  // It's none if either point was missing or trapped.
  earlier_shorter_drive: Int? = none,  // It's only given if the longer drive alone would stand.
}

// Whether its points made one of the earlier detours, and neither its longer drive, nor a drive
// that's over the limit in either direction, has grown by more than a tenth.
pub spec fn is_standing(detour: Detour, earlier_detours: [Detour], max_drive: Int) -> Bool {
  any was in earlier_detours {
    10 * detour.drives.there <= 11 * was.drives.there
      and are_little_worse(detour.drives, detour, was, max_drive)
  }
}

// Whether `was` is between the detour's points, and these drives between them are each within the
// limit, or at most a tenth longer than its drive in the same direction.
spec fn are_little_worse(drives: Drives, detour: Detour, was: Detour, max_drive: Int) -> Bool {
  (from, to) = (detour.from.name, detour.to.name)
  (from == was.from.name
      and to == was.to.name
      and is_little_worse(drives.there, was.drives.there, max_drive)
      and is_little_worse(drives.back, was.drives.back, max_drive))
    or (from == was.to.name
      and to == was.from.name
      and is_little_worse(drives.there, was.drives.back, max_drive)
      and is_little_worse(drives.back, was.drives.there, max_drive))
}

spec fn is_little_worse(drive: Int, earlier_drive: Int, max_drive: Int) -> Bool {
  drive <= max_drive or 10 * drive <= 11 * earlier_drive
}

// Whether drives of those lengths would make no detour, or one that's standing.
pub spec fn are_allowed(
  drives: Drives,
  detour: Detour,
  earlier_detours: [Detour],
  max_drive: Int,
) -> Bool {
  (drives.there <= max_drive and drives.back <= max_drive)
    or any was in earlier_detours { are_little_worse(drives, detour, was, max_drive) }
}

// The drives of one map's detours, by the names of their first and second points.
pub type DetoursByName { drives: Map<(Text, Text), Drives> }

spec fn DetoursByName.are_among(self, detours: [Detour]) -> Bool {
  every names, drives in @drives {
    any detour in detours {
      (detour.from.name, detour.to.name) == names and detour.drives == drives
    }
  }
}

pub fn DetoursByName.new(detours: [Detour]) -> DetoursByName {
  claim result.are_among(detours)

  var drives = Map<(Text, Text), Drives>()
  for detour in detours { drives[(detour.from.name, detour.to.name)] = detour.drives }
  DetoursByName { drives }
}

// Returns the drives between another map's detour's points, in its order, if they make one here
// too.
pub fn DetoursByName.drives_of(self, detour: Detour) -> Drives? {
  (from, to) = (detour.from.name, detour.to.name)
  @drives.get((from, to)) else @drives.get((to, from)).map(was => was.reversed())
}

// Any drive may grow to the limit, and each of a detour's may grow by a tenth.
spec fn DetoursByName.allow(self, drives: Drives, detour: Detour, max_drive: Int) -> Bool {
  was = @drives_of(detour) else return drives.there <= max_drive and drives.back <= max_drive
  is_little_worse(drives.there, was.there, max_drive)
    and is_little_worse(drives.back, was.back, max_drive)
}

// Returns the new detours, and the indexes of the others.
pub fn sort_detours(
  detours: [Detour],
  before: DetoursByName,
  edit earlier: PickupRouter,
  max_drive: Int,
) -> (List<NewDetour>, List<Size>) {
  claim every new in result.0 {
    new.index < detours.size and before.allow(new.allowed, detours[new.index], max_drive)
  }

  claim every index, detour in detours {
    before.allow(detour.drives, detour, max_drive) or result.0.any(new => new.index == index)
  }

  var new = List<NewDetour>(), standing = List<Size>()
  for index, detour in detours {
    match newly_long(index, detour, before, edit earlier, max_drive) {
      some(grown) => new.push(grown)
      none => standing.push(index)
    }
  }

  (new, standing)
}

// Returns none if the detour is standing.
fn newly_long(
  index: Size,
  detour: Detour,
  before: DetoursByName,
  edit earlier: PickupRouter,
  max_drive: Int,
) -> NewDetour? {
  was = before.drives_of(detour) else return NewDetour {
    index,
    allowed: Drives { there: max_drive, back: max_drive },
    earlier_longer_drive: earlier.longer_drive(detour.from.name, detour.to.name),
  }

  allowed = Drives {
    there: max(plus_a_tenth(was.there), max_drive),
    back: max(plus_a_tenth(was.back), max_drive),
  }

  if detour.drives.are_within(allowed) { return none }
  has_longer_grown = detour.drives.longer() > plus_a_tenth(was.longer())
  NewDetour {
    index,
    allowed,
    earlier_longer_drive: was.longer(),
    earlier_shorter_drive: if has_longer_grown { none } else { was.shorter() },
  }
}

fn plus_a_tenth(length: Int) -> Int { length + length.floor_div(10) }

// Measures the drives between a map's pickup points, by name, for those that made no detour on it.
pub type PickupRouter { fine_places: Map<Text, Place>, router: Router }

pub fn PickupRouter.new(map: StreetMap, found: Findings) -> PickupRouter {
  fine = map.pickups.filter(pickup => not found.access.is_trapped(pickup.place.segment))
  fine_places = Map.of(fine, pickup => (pickup.name, pickup.place))
  PickupRouter { fine_places, router: Router(found.roads) }
}

// Returns none if either point is missing or trapped.
fn PickupRouter.longer_drive(edit self, from: Str, to: Str) -> Int? {
  @router.longer_drive(try @fine_places.get(from), try @fine_places.get(to))
}
