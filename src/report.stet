// Puts what was found into words.
import ./access { Access }
import ./geometry { metres_text }
import ./street_map { StreetMap }

pub fn describe(map: StreetMap, access: Access) -> Text {
  var text = ""
  for segment, name in map.segment_names {
    if access.is_trapped(segment) { text.add("{name}: {access.trap([segment]).label}\n") }
  }

  segments = map.network.segments.size.with_noun("segment", "segments")
  length = metres_text(map.network.segments.sum(segment => segment.length))
  pickups = map.pickups.size.with_noun("pickup point", "pickup points")
  "{text}Checked {segments} ({length}) and {pickups}.\n"
}
