// What every search for repairs works from: a map, its roads and the rules on joins, and how each
// segment stands to the main network.
import ./access { Access }
import ./join_rules { JoinRules }
import ./roads { Roads }
import ./street_map { StreetMap }

pub type RepairSearch { pub readonly rules: JoinRules, pub readonly access: read Access }
  claim @access.is_right_for(@rules.map.network)

pub fn RepairSearch.new(
  map: StreetMap,
  roads: Roads,
  access: Access,
  max_gap: Int,
) -> RepairSearch {
  proved require identical(roads.network, map.network), access.is_right_for(map.network)
  claim identical(result.map(), map) and result.max_gap() == max_gap

  RepairSearch { rules: JoinRules(map, roads, max_gap), access }
}

pub fn RepairSearch.map(self) -> read StreetMap { @rules.map }

pub fn RepairSearch.roads(self) -> read Roads { @rules.roads }

pub fn RepairSearch.max_gap(self) -> Int { @rules.max_gap }
