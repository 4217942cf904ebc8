// Puts into words how a map's findings differ from an earlier map's.
import ./comparison { Comparison }
import ./detours { Detour }
import ./geometry { metres_text }
import ./lost_pickups { LostPickup }
import ./new_detours { NewDetour }
import ./new_pockets { NewPocket }
import ./report { Paragraph, ban_text, paragraphs, segment_list, summary }
import ./review { Review }
import ./street_map { StreetMap }
import ./undos { Undo }

pub fn describe(map: StreetMap, earlier: StreetMap, review: Review) -> Text {
  var text = ""
  for line in old_news(map, earlier, review) { text.add("{line}\n") }
  if not text.is_empty() { text.add("\n") }
  for paragraph in new_paragraphs(map, earlier, review) { text.add(paragraph.text()) }
  for lost in review.comparison.lost_pickups { text.add("{lost_line(map, lost)}\n") }
  if not review.comparison.lost_pickups.is_empty() { text.add("\n") }
  text + summary(map, review.found) + counts(review.comparison)
}

// A line for each finding that's standing or gone.
fn old_news(map: StreetMap, earlier: StreetMap, review: Review) -> List<Text> {
  (found, comparison) = (review.found, review.comparison)
  standing_pockets = comparison.standing_pockets.map(index => {
    "Standing pocket {index + 1}: {segment_list(map, found.pockets[index].segments)}"
  })

  standing_detours = comparison.standing_detours.map(index => {
    "Standing detour {index + 1}: {ends_text(found.detours[index])}"
  })

  gone_pockets =
    comparison.gone_pockets.map(pocket => "Gone pocket: {segment_list(earlier, pocket.segments)}")
  gone_detours = comparison.gone_detours.map(detour => "Gone detour: {ends_text(detour)}")
  standing_pockets + standing_detours + gone_pockets + gone_detours
}

fn ends_text(detour: Detour) -> Text { "{detour.from.name} to {detour.to.name}" }

fn new_paragraphs(map: StreetMap, earlier: StreetMap, review: Review) -> List<Paragraph> {
  usual = paragraphs(map, review.found)
  var all = List<Paragraph>()
  for position, new in review.comparison.new_pockets {
    since = pocket_lines(map, new) + undo_lines(map, earlier, review.undos.pockets[position])
    all.push(Paragraph { ..usual[new.index], since })
  }

  for position, new in review.comparison.new_detours {
    since = detour_lines(new) + undo_lines(map, earlier, review.undos.detours[position])
    all.push(Paragraph { ..usual[review.found.pockets.size + new.index], since })
  }

  all
}

fn pocket_lines(map: StreetMap, new: NewPocket) -> List<Text> {
  var lines = List<Text>()
  if not new.segments.is_empty() {
    lines.push("newly trapped segments: {segment_list(map, new.segments)}")
  }

  if not new.pickups.is_empty() {
    names = new.pickups.map(index => map.pickups[index].name)
    lines.push("newly trapped pickup points: {names.join(", ")}")
  }

  lines
}

fn detour_lines(new: NewDetour) -> List<Text> {
  drives = [("longer", new.earlier_longer_drive), ("shorter", new.earlier_shorter_drive)]
  drives.filter_map(((which, drive)) => "{which} drive before: {metres_text(try drive)}")
}

fn undo_lines(map: StreetMap, earlier: StreetMap, undos: [Undo]) -> List<Text> {
  if undos.is_empty() { return ["no single undo mends it"] }
  undos.map(undo => match undo {
    :restore(street) => "undo: restore {segment_list(earlier, street)}"
    :lift(ban) => "undo: lift the ban {ban_text(map, ban)}"
  })
}

fn lost_line(map: StreetMap, lost: LostPickup) -> Text {
  now = lost.now else return "Lost pickup point: {lost.name} is missing"
  segment = map.segment_names[now.place.segment]
  "Lost pickup point: {lost.name} is {metres_text(map.distance_off(now))} from {segment}"
}

fn counts(comparison: Comparison) -> Text {
  new = (
    comparison.new_pockets.size + comparison.new_detours.size + comparison.lost_pickups.size
  ).with_commas()
  standing = (comparison.standing_pockets.size + comparison.standing_detours.size).with_commas()
  gone = (comparison.gone_pockets.size + comparison.gone_detours.size).with_commas()
  "Since the earlier map: {new} new, {standing} standing, {gone} gone.\n"
}
