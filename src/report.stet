// Puts what was found into words.
import ./changes { Change }
import ./detour_repairs { Shortcut }
import ./detours { Detour }
import ./findings { Findings }
import ./geometry { exact_metres, metres_text }
import ./joins { segments_on }
import ./network { Ban, SegmentId, Spot }
import ./pocket_repairs { Repair }
import ./pockets { Pocket }
import ./roads { Roads, segment_of }
import ./street_map { StreetMap }

const no_repair = "no single reversed direction or missing join mends it"

pub fn describe(map: StreetMap, found: Findings) -> Text {
  var paragraphs = List<Text>()
  for index, pocket in found.pockets {
    title = "Pocket {index + 1}: {pocket.trap.label}"
    repairs = pocket_repair_lines(map, found.roads, pocket, found.pocket_repairs[index])
    paragraphs.push(paragraph(title, pocket_lines(map, found, pocket) + repairs))
  }

  for index, detour in found.detours {
    title = "Detour {index + 1}: {detour.from.name} to {detour.to.name}"
    repairs = detour_repair_lines(map, found.roads, found.detour_repairs[index])
    paragraphs.push(paragraph(title, detour_lines(map, detour) + repairs))
  }

  paragraphs.push(summary(map, found))
  paragraphs.join("\n")
}

fn paragraph(title: Str, lines: [Text]) -> Text { "{title}\n  {lines.join("\n  ")}\n" }

fn pocket_lines(map: StreetMap, found: Findings, pocket: Pocket) -> List<Text> {
  members = Set.of(pocket.segments)
  var lines: List<Text> = ["segments: {segment_list(map, pocket.segments)}"]
  for pickup in map.pickups {
    segment = pickup.place.segment
    if members.has(segment) {
      trap = found.access.trap([segment])
      lines.push("pickup point: {pickup.name}, on {map.segment_names[segment]} ({trap.label})")
    }
  }

  if pocket.boundary.is_empty() {
    lines.push("boundary: none, as it meets the main network nowhere")
  }

  for boundary in pocket.boundary {
    inside = segment_list(map, boundary.inside)
    outside = segment_list(map, boundary.outside)
    lines.push("boundary at {map.junctions[boundary.at].name}: inside {inside}; outside {outside}")
  }

  for ban in map.network.bans {
    if members.has(ban.from) or members.has(ban.onto) {
      lines.push("banned turn: {ban_text(map, ban)}")
    }
  }

  lines
}

fn pocket_repair_lines(
  map: StreetMap,
  roads: Roads,
  pocket: Pocket,
  repairs: [Repair],
) -> List<Text> {
  if repairs.is_empty() { return [no_repair] }
  total = pocket.segments.size
  repairs.map(repair => {
    change = change_text(map, roads, repair.change)
    if repair.freed_count == total { return "repair: {change}" }
    "partial repair: {change} (frees {repair.freed_count} of {total} segments)"
  })
}

fn detour_lines(map: StreetMap, detour: Detour) -> List<Text> {
  (there, back) = (metres_text(detour.route.length), metres_text(detour.return_length))
  var lines: List<Text> = [
    "{metres_text(detour.distance)} apart, but {there} by road, and {back} back",
    "route: {segment_list(map, detour.route.lanes.map(lane => segment_of(lane)))}",
  ]
  for obstacle in detour.obstacles {
    lines.push(match obstacle {
      :one_way(id) => "boundary: the short way goes against one-way {map.segment_names[id]}"
      :banned(ban) => "boundary: the short way takes the banned turn {ban_text(map, ban)}"
    })
  }

  if detour.obstacles.is_empty() {
    ends = [detour.from, detour.to].map(pickup => map.segment_names[pickup.place.segment])
    lines.push("boundary: no short road links {ends.join(" to ")}")
  }

  lines
}

fn detour_repair_lines(map: StreetMap, roads: Roads, shortcuts: [Shortcut]) -> List<Text> {
  if shortcuts.is_empty() { return [no_repair] }
  shortcuts.map(shortcut => {
    change = change_text(map, roads, shortcut.change)
    "repair: {change} (the longer drive becomes {metres_text(shortcut.length)})"
  })
}

fn change_text(map: StreetMap, roads: Roads, change: Change) -> Text {
  match change {
    :reverse(id) => {
      segment = map.network.segments[id]
      new_start = map.junctions[segment.to].name
      new_end = map.junctions[segment.from].name
      "reverse {map.segment_names[id]}, to run from {new_start} to {new_end}"
    }
    :join(join) => {
      first = spot_text(map, roads, join.first)
      second = spot_text(map, roads, join.second)
      "join {first} to {second}, {exact_metres(join.gap)} m away"
    }
  }
}

fn spot_text(map: StreetMap, roads: Roads, spot: Spot) -> Text {
  position = map.position(spot)
  location = match spot {
    :junction(id) => map.junctions[id].name
    :along(_) => "({exact_metres(position.x)}, {exact_metres(position.y)})"
  }

  "{segment_list(map, segments_on(roads, spot), "/")} at {location}"
}

fn summary(map: StreetMap, found: Findings) -> Text {
  segments = map.network.segments.size.with_noun("segment", "segments")
  pickups = map.pickups.size.with_noun("pickup point", "pickup points")
  pockets = found.pockets.size.with_noun("pocket", "pockets")
  detours = found.detours.size.with_noun("detour", "detours")
  var text = "Checked {segments} and {pickups}, and found {pockets} and {detours}.\n"
  if not found.access.is_main.has(true) {
    text.add("The map has no main network, as no car can drive in a circuit on it.\n")
  }

  text
}

fn segment_list(map: StreetMap, segments: [SegmentId], separator: Str = ", ") -> Text {
  segments.map(segment => map.segment_names[segment]).join(separator)
}

fn ban_text(map: StreetMap, ban: Ban) -> Text {
  names = map.segment_names
  "{names[ban.from]} onto {names[ban.onto]} at {map.junctions[ban.at].name}"
}
