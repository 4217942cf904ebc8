// Runs every check on a map.
import ./access { Access }
import ./changes { reversals }
import ./pocket_repairs { Repair, repair_pockets }
import ./pockets { Pocket, find_pockets }
import ./roads { Roads }
import ./street_map { StreetMap }

pub data Findings {
  access: Access,
  pockets: List<Pocket>,
  pocket_repairs: List<List<Repair>>,  // one list for each pocket
}

pub fn Findings.is_empty(self) -> Bool { @pockets.is_empty() }

pub fn check(map: StreetMap) -> Findings {
  roads = Roads(map.network)
  access = Access(roads)
  changes = reversals(map.network)
  pockets = find_pockets(roads, access)
  pocket_repairs = repair_pockets(roads, access, pockets, changes)
  Findings { access, pockets, pocket_repairs }
}
