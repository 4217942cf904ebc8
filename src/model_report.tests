// The report that README.md describes, written from the model's findings.
import ./changes { Change }
import ./detours { Detour }
import ./edited_towns { lines_of }
import ./findings { Limits }
import ./map_file { read_map }
import ./model
import ./model_comparison
import ./model_drives { Pair }
import ./model_geometry
import ./model_repairs
import ./model_undos
import ./network { Ban, Spot }
import ./street_map { StreetMap }

const no_repair = "  no single reversed direction or missing join mends it\n"

// Several routes may tie for the shortest, so each detour's route and signs come from `chosen`.
// routes.tests and detours.tests check those.
pub fn expected_report(map: StreetMap, limits: Limits, chosen: [Detour]) -> Text {
  network = map.network
  pockets = model.pockets(network)
  repairs = model_repairs.pocket_repairs(map, limits)
  pairs = model_drives.detours(map, limits.max_distance, limits.max_drive)
  var text = ""
  for index, pocket in pockets {
    text.add("Pocket {index + 1}: {pocket_text(map, pocket, repairs[index])}\n")
  }

  for index, pair in pairs {
    text.add("Detour {index + 1}: {detour_text(map, limits, pair, chosen[index])}\n")
  }

  text + summary(map, pockets.size, pairs.size)
}

// The same for a run with --before.
pub fn expected_review(map_text: Str, earlier_text: Str, limits: Limits, chosen: [Detour]) -> Text {
  (map, earlier) = (read_map(map_text), read_map(earlier_text))
  undone = model_undos.harmless(map, lines_of(map_text), lines_of(earlier_text))
  pockets = model.pockets(map.network)
  repairs = model_repairs.pocket_repairs(map, limits)
  pairs = model_comparison.detours(map, limits)
  earlier_pairs = model_comparison.detours(earlier, limits)
  var new = List<Text>(), standing = List<Text>(), gone = List<Text>()
  for index, pocket in pockets {
    if not model_comparison.is_new_pocket(map, earlier, pocket) {
      standing.push("Standing pocket {index + 1}: {names(map, pocket).join(", ")}\n")
      continue
    }

    var text = "Pocket {index + 1}: {pocket_text(map, pocket, repairs[index])}"
    (segments, pickups) = model_comparison.newly_trapped(map, earlier, pocket)
    if segments.size > 0 {
      text.add("  newly trapped segments: {segments.join(", ")}\n")
    }

    if pickups.size > 0 {
      text.add("  newly trapped pickup points: {pickups.join(", ")}\n")
    }

    undos = model_undos.freeing(undone, segments, pickups)
    new.push("{text}{undo_text(undos)}\n")
  }

  for index, pair in pairs {
    if model_comparison.is_standing(earlier_pairs, pair, limits.max_drive) {
      standing.push("Standing detour {index + 1}: {pair.from.name} to {pair.to.name}\n")
      continue
    }

    var text = "Detour {index + 1}: {detour_text(map, limits, pair, chosen[index])}"
    if model_comparison.earlier_longer_drive(earlier, pair) is some(drive) {
      text.add("  longer drive before: {rounded(drive)}\n")
    }

    if model_comparison.earlier_shorter_drive(earlier_pairs, pair) is some(drive) {
      text.add("  shorter drive before: {rounded(drive)}\n")
    }

    undos = model_undos.mending(undone, limits, earlier_pairs, pair)
    new.push("{text}{undo_text(undos)}\n")
  }

  for pocket in model_comparison.gone_pockets(map, earlier) {
    gone.push("Gone pocket: {names(earlier, pocket).join(", ")}\n")
  }

  for pair in model_comparison.gone_detours(map, earlier, limits) {
    gone.push("Gone detour: {pair.from.name} to {pair.to.name}\n")
  }

  var text = (standing + gone).join("")
  if text != "" { text.add("\n") }
  lost = lost_lines(map, earlier)
  text.add((new + lost).join(""))
  if lost.size > 0 { text.add("\n") }
  text.add(summary(map, pockets.size, pairs.size) + "Since the earlier map: ")
  text + "{new.size + lost.size} new, {standing.size} standing, {gone.size} gone.\n"
}

fn lost_lines(map: StreetMap, earlier: StreetMap) -> List<Text> {
  earlier.pickups.filter(was => model_comparison.is_lost(map, earlier, was)).map(was => {
    now = map.pickups.first_where(each => each.name == was.name)
      else return "Lost pickup point: {was.name} is missing\n"
    (distance, segment) =
      (model_geometry.distance_off(map, now), map.segment_names[now.place.segment])
    "Lost pickup point: {was.name} is {rounded(distance)} from {segment}\n"
  })
}

fn undo_text(undos: [Text]) -> Text {
  if undos.is_empty() { return "  no single undo mends it\n" }
  undos.map(words => "  undo: {words}\n").join("")
}

fn summary(map: StreetMap, pockets: Int, detours: Int) -> Text {
  network = map.network
  var text = "Checked {counted(network.segments.size, "segment")}"
  text.add(" and {counted(map.pickups.size, "pickup point")},")
  text.add(" and found {counted(pockets, "pocket")} and {counted(detours, "detour")}.\n")
  if model.verdicts(network).all(verdict => verdict != "fine") {
    text.add("The map has no main network, as no car can drive in a circuit on it.\n")
  }

  text
}

fn pocket_text(map: StreetMap, pocket: [Size], repairs: [(Change, Int)]) -> Text {
  verdicts = model.verdicts(map.network)
  has_entrance = pocket.any(id => not verdicts[id].contains("entrance"))
  has_exit = pocket.any(id => not verdicts[id].contains("exit"))
  var text: Text = match (has_entrance, has_exit) {
    (true, true) => "no way through"
    (true, false) => "no exit"
    (false, true) => "no entrance"
    (false, false) => "no entrance or exit"
  }

  text.add("\n  segments: {names(map, pocket).join(", ")}\n")
  for pickup in map.pickups.filter(pickup => pocket.has(pickup.place.segment)) {
    id = pickup.place.segment
    text.add("  pickup point: {pickup.name}, on {map.segment_names[id]} ({verdicts[id]})\n")
  }

  boundary = model.boundary(map.network, pocket)
  if boundary.is_empty() {
    text.add("  boundary: none, as it meets the main network nowhere\n")
  }

  for meeting in boundary {
    text.add("  boundary at {map.junctions[meeting.at].name}: ")
    text.add("inside {names(map, meeting.inside).join(", ")}; ")
    text.add("outside {names(map, meeting.outside).join(", ")}\n")
  }

  for ban in map.network.bans {
    if pocket.has(ban.from) or pocket.has(ban.onto) {
      text.add("  banned turn: {ban_words(map, ban)}\n")
    }
  }

  for (change, count) in repairs {
    words = change_words(map, change)
    text.add(
      if count == pocket.size {
        "  repair: {words}\n"
      } else {
        "  partial repair: {words} (frees {count} of {pocket.size} segments)\n"
      }
    )
  }

  if repairs.is_empty() { text.add(no_repair) }
  text
}

fn detour_text(map: StreetMap, limits: Limits, pair: Pair, chosen: Detour) -> Text {
  var text = "{pair.from.name} to {pair.to.name}\n  {rounded(pair.distance)} apart, "
  text.add("but {rounded(pair.there)} by road, and {rounded(pair.back)} back\n")
  text.add("  route: {names(map, chosen.lanes.map(lane => Size(lane / 2))).join(", ")}\n")
  for sign in chosen.obstacles {
    text.add("  boundary: the short way ")
    text.add(match sign {
      :one_way(id) => "goes against one-way {map.segment_names[id]}\n"
      :banned(ban) => "takes the banned turn {ban_words(map, ban)}\n"
    })
  }

  if chosen.obstacles.is_empty() {
    ends = names(map, [pair.from.place.segment, pair.to.place.segment])
    text.add("  boundary: no short road links {ends[0]} to {ends[1]}\n")
  }

  repairs = model_repairs.detour_repairs(map, limits, pair)
  for (change, length) in repairs {
    text.add("  repair: {change_words(map, change)} (the longer drive becomes {rounded(length)})\n")
  }

  if repairs.is_empty() { text.add(no_repair) }
  text
}

fn change_words(map: StreetMap, change: Change) -> Text {
  match change {
    :reverse(id) => {
      made = model_repairs.changed(map.network, change).network.segments[id]
      (start, end) = (map.junctions[made.from].name, map.junctions[made.to].name)
      "reverse {map.segment_names[id]}, to run from {start} to {end}"
    }
    :join(join) => {
      (first, second) = (spot_words(map, join.first), spot_words(map, join.second))
      "join {first} to {second}, {metres(join.gap)} m away"
    }
  }
}

fn spot_words(map: StreetMap, spot: Spot) -> Text {
  match spot {
    :junction(at) => {
      var here = List<Size>()
      for id, segment in map.network.segments {
        if segment.from == at or segment.to == at { here.push(id) }
      }

      "{names(map, here).join("/")} at {map.junctions[at].name}"
    }
    :along(place) => {
      point = model_geometry.position(map, place)
      "{map.segment_names[place.segment]} at ({metres(point.x)}, {metres(point.y)})"
    }
  }
}

fn ban_words(map: StreetMap, ban: Ban) -> Text {
  "{names(map, [ban.from, ban.onto]).join(" onto ")} at {map.junctions[ban.at].name}"
}

fn names(map: StreetMap, ids: [Size]) -> List<Text> { ids.map(id => map.segment_names[id]) }

fn counted(count: Int, noun: Str) -> Text { "{count} {noun}{if count == 1 { "" } else { "s" }}" }

pub fn metres(centimetres: Int) -> F64 { F64(centimetres) / 100.0 }

fn rounded(centimetres: Int) -> Text {
  whole = metres(centimetres).round().to_int() else panic("it's a length")
  "{whole.with_commas()} m"
}
