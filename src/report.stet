// Puts what was found into words.
import ./changes { Change }
import ./detour_repairs { Shortcut }
import ./detours { Detour }
import ./findings { Findings }
import ./geometry { exact_metres, metres_text }
import ./joins { segments_on }
import ./network { Ban, SegmentId, Spot }
import ./pocket_repairs { Repair }
import ./pockets { Pocket, pickups_in }
import ./roads { Roads, segment_of }
import ./street_map { StreetMap }

const no_repair = "no single reversed direction or missing join mends it"

// What's printed about one finding. `since` compares it with an earlier map, if there is one.
pub data Paragraph { title: Text, details: List<Text>, repairs: List<Text>, since: List<Text> = [] }

// The pickup points in one pocket, and the banned turns that touch it, in the order of the map.
data Contents { pickups: List<Size>, bans: List<Ban> = [] }

pub spec fn spelled_out(paragraph: Paragraph) -> [u8] {
  lines = paragraph.details + paragraph.repairs + paragraph.since
  "{paragraph.title}\n".bytes + lines.flat_map(line => "  {line}\n".bytes) + "\n".bytes
}

pub fn describe(map: StreetMap, found: Findings) -> Text {
  // It's every line of every paragraph, in order, and then the summary.
  claim result.bytes == paragraphs(map, found).flat_map(spelled_out) + summary(map, found).bytes

  var text = ""
  for paragraph in paragraphs(map, found) { text.add(paragraph.text()) }
  text + summary(map, found)
}

pub fn Paragraph.text(self) -> Text {
  claim result.bytes == spelled_out(self)

  var text = "{@title}\n"
  for line in @details + @repairs + @since { text.add("  {line}\n") }
  text + "\n"
}

pub fn paragraphs(map: StreetMap, found: Findings) -> List<Paragraph> {
  // Each finding has one paragraph, the pockets first.
  claim result.size == found.pockets.size + found.detours.size
  claim every paragraph in result { paragraph.since.is_empty() }

  // A pocket's names all of its segments, and has a line for each of its own repairs, and no other.
  claim every index, pocket in found.pockets {
    (paragraph, repairs) = (result[index], found.pocket_repairs[index])
    paragraph.title == "Pocket {index + 1}: {pocket.trap.label}"
      and paragraph.details.first() == "segments: {segment_list(map, pocket.segments)}"
      and (repairs.is_empty() or paragraph.repairs.size == repairs.size)
      and (not repairs.is_empty() or paragraph.repairs == [no_repair])
      and every line, repair in repairs {
        paragraph.repairs[line] == pocket_repair_line(map, found.roads, pocket, repair)
      }
  }

  // So does a detour's.
  claim every index, detour in found.detours {
    (paragraph, repairs) = (result[found.pockets.size + index], found.detour_repairs[index])
    paragraph.title == "Detour {index + 1}: {detour.from.name} to {detour.to.name}"
      and (repairs.is_empty() or paragraph.repairs.size == repairs.size)
      and (not repairs.is_empty() or paragraph.repairs == [no_repair])
      and every line, repair in repairs {
        paragraph.repairs[line] == detour_repair_line(map, found.roads, repair)
      }
  }

  contents = contents_of(map, found.pockets)
  pockets = List.filled_by(
    found.pockets.size,
    index => pocket_paragraph(map, found, index, contents[index]),
  )
  detours = List.filled_by(found.detours.size, index => detour_paragraph(map, found, index))
  pockets + detours
}

// It goes through the map once for all the pockets, as there can be one for every segment.
fn contents_of(map: StreetMap, pockets: [Pocket]) -> List<Contents> {
  var pocket_of = Map<SegmentId, Size>()
  for index, pocket in pockets {
    for segment in pocket.segments { pocket_of[segment] = index }
  }

  var contents = pickups_in(map, pockets).map(pickups => Contents { pickups })
  for ban in map.network.bans {
    touched = Set.of([ban.from, ban.onto].filter_map(segment => pocket_of.get(segment)))
    for index in touched { contents[index].bans.push(ban) }
  }

  contents
}

fn pocket_paragraph(map: StreetMap, found: Findings, index: Size, contents: Contents) -> Paragraph {
  pocket = found.pockets[index]
  repairs =
    found.pocket_repairs[index].map(each => pocket_repair_line(map, found.roads, pocket, each))
  Paragraph {
    title: "Pocket {index + 1}: {pocket.trap.label}",
    details: pocket_lines(map, found, pocket, contents),
    repairs: if repairs.is_empty() { [no_repair] } else { repairs },
  }
}

fn detour_paragraph(map: StreetMap, found: Findings, index: Size) -> Paragraph {
  detour = found.detours[index]
  repairs = found.detour_repairs[index].map(each => detour_repair_line(map, found.roads, each))
  Paragraph {
    title: "Detour {index + 1}: {detour.from.name} to {detour.to.name}",
    details: detour_lines(map, detour),
    repairs: if repairs.is_empty() { [no_repair] } else { repairs },
  }
}

fn pocket_lines(map: StreetMap, found: Findings, pocket: Pocket, contents: Contents) -> List<Text> {
  claim result.first() == "segments: {segment_list(map, pocket.segments)}"

  var lines: List<Text> = ["segments: {segment_list(map, pocket.segments)}"]
  for index in contents.pickups {
    pickup = map.pickups[index]
    segment = pickup.place.segment
    trap = found.access.trap([segment])
    lines.push("pickup point: {pickup.name}, on {map.segment_names[segment]} ({trap.label})")
  }

  if pocket.boundary.is_empty() {
    lines.push("boundary: none, as it meets the main network nowhere")
  }

  for boundary in pocket.boundary {
    inside = segment_list(map, boundary.inside)
    outside = segment_list(map, boundary.outside)
    lines.push("boundary at {map.junctions[boundary.at].name}: inside {inside}; outside {outside}")
  }

  for ban in contents.bans { lines.push("banned turn: {ban_text(map, ban)}") }

  lines
}

fn pocket_repair_line(map: StreetMap, roads: Roads, pocket: Pocket, repair: Repair) -> Text {
  // A repair that leaves any of the pocket trapped says so.
  claim result.starts_with("repair: ") == (repair.freed_count == pocket.segments.size)

  total = pocket.segments.size
  change = change_text(map, roads, repair.change)
  if repair.freed_count == total { return "repair: {change}" }
  "partial repair: {change} (frees {repair.freed_count} of {total} segments)"
}

fn detour_lines(map: StreetMap, detour: Detour) -> List<Text> {
  (there, back) = (metres_text(detour.drives.there), metres_text(detour.drives.back))
  var lines: List<Text> = [
    "{metres_text(detour.distance)} apart, but {there} by road, and {back} back",
    "route: {segment_list(map, detour.lanes.map(lane => segment_of(lane)))}",
  ]
  for obstacle in detour.obstacles {
    lines.push(match obstacle {
      :one_way(id) => "boundary: the short way goes against one-way {map.segment_names[id]}"
      :banned(ban) => "boundary: the short way takes the banned turn {ban_text(map, ban)}"
    })
  }

  if detour.obstacles.is_empty() {
    ends = [detour.from, detour.to].map(pickup => map.segment_names[pickup.place.segment])
    lines.push("boundary: no short road links {ends.join(" to ")}")
  }

  lines
}

fn detour_repair_line(map: StreetMap, roads: Roads, shortcut: Shortcut) -> Text {
  change = change_text(map, roads, shortcut.change)
  "repair: {change} (the longer drive becomes {metres_text(shortcut.length)})"
}

fn change_text(map: StreetMap, roads: Roads, change: Change) -> Text {
  match change {
    :reverse(id) => {
      segment = map.network.segments[id]
      new_start = map.junctions[segment.to].name
      new_end = map.junctions[segment.from].name
      "reverse {map.segment_names[id]}, to run from {new_start} to {new_end}"
    }
    :join(join) => {
      first = spot_text(map, roads, join.first)
      second = spot_text(map, roads, join.second)
      "join {first} to {second}, {exact_metres(join.gap)} m away"
    }
  }
}

fn spot_text(map: StreetMap, roads: Roads, spot: Spot) -> Text {
  position = map.position(spot)
  location = match spot {
    :junction(id) => map.junctions[id].name
    :along(_) => "({exact_metres(position.x)}, {exact_metres(position.y)})"
  }

  "{segment_list(map, segments_on(roads, spot), "/")} at {location}"
}

pub fn summary(map: StreetMap, found: Findings) -> Text {
  segments = map.network.segments.size.with_noun("segment", "segments")
  pickups = map.pickups.size.with_noun("pickup point", "pickup points")
  pockets = found.pockets.size.with_noun("pocket", "pockets")
  detours = found.detours.size.with_noun("detour", "detours")
  var text = "Checked {segments} and {pickups}, and found {pockets} and {detours}.\n"
  if not found.access.is_main.has(true) {
    text.add("The map has no main network, as no car can drive in a circuit on it.\n")
  }

  text
}

pub fn segment_list(map: StreetMap, segments: [SegmentId], separator: Str = ", ") -> Text {
  claim result == segments.map(segment => map.segment_names.get(segment) else "").join(separator)

  segments.map(segment => map.segment_names[segment]).join(separator)
}

pub fn ban_text(map: StreetMap, ban: Ban) -> Text {
  names = map.segment_names
  "{names[ban.from]} onto {names[ban.onto]} at {map.junctions[ban.at].name}"
}
