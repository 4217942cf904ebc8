// Puts what was found into words.
import ./geometry { metres_text }
import ./street_map { StreetMap }

pub fn describe(map: StreetMap) -> Text {
  segments = map.network.segments.size.with_noun("segment", "segments")
  length = metres_text(map.network.segments.sum(segment => segment.length))
  pickups = map.pickups.size.with_noun("pickup point", "pickup points")
  "Checked {segments} ({length}) and {pickups}.\n"
}
