// Runs every check on a map.
import ./access { Access }
import ./pockets { Pocket, find_pockets }
import ./roads { Roads }
import ./street_map { StreetMap }

pub data Findings { access: Access, pockets: List<Pocket> }

pub fn Findings.is_empty(self) -> Bool { @pockets.is_empty() }

pub fn check(map: StreetMap) -> Findings {
  roads = Roads(map.network)
  access = Access(roads)
  Findings { pockets: find_pockets(roads, access), access }
}
