import ./edited_towns { random_edited_town }
import ./findings { Limits }
import ./map_file { read_map }
import ./review { review }
import ./review_report { describe }
import ./samples { Layout, advice_in, hairpin, hairpin_with, short_street_with, usual_limits }

const no_undo = "no single undo mends it"

// Returns the lines of the report that name an undo, or say that there's none.
fn undo_lines(map: StreetMap, earlier: StreetMap, limits: Limits = usual_limits) -> List<Text> {
  advice_in(describe(map, earlier, review(map, earlier, limits)), "undo: ", no_undo)
}

test "an undo isn't named if it would trap something that's fine" {
  earlier = short_street_with(["segment out B D one-way", "segment link D C one-way"])
  moved: List<Str> = ["segment out B D one-way", "segment link G E one-way"]
  expect undo_lines(short_street_with(moved), earlier)
    == ["undo: restore link", "undo: restore link"]

  // Now the link is the only way into another street.
  expect undo_lines(short_street_with(moved + ["segment back E C one-way"]), earlier) == [no_undo]
}

test "an undo has to free all that's newly trapped in the pocket, but not the rest" {
  earlier = short_street_with([
    "segment bd B D two-way",
    "segment de D E two-way",
    "segment stub D F one-way",
  ])
  inward: List<Str> = ["segment bd B D one-way", "segment stub D F one-way"]
  expect undo_lines(short_street_with(inward + ["segment de D E two-way"]), earlier)
    == ["undo: restore bd"]
  expect undo_lines(short_street_with(inward + ["segment de D E one-way"]), earlier) == [no_undo]
}

test "streets come before bans, and may be bridges" {
  bridge = "junction X 0 50\nsegment ramp S X two-way\nsegment bridge X N two-way level 1"
  expect undo_lines(
    hairpin_with([bridge, "ban ramp onto bridge at X"]),
    hairpin_with([bridge, "segment flyover S N two-way level 2"]),
  ) == ["undo: restore flyover", "undo: lift the ban ramp onto bridge at X"]
}

test "an undo may leave a detour standing, but not over a tenth longer than it was" {
  tracks = """
    junction SF 800 0
    junction NF 800 100
    segment south-track S SF two-way
    segment north-track N NF two-way
    """
  earlier = hairpin_with([tracks, "segment ford SF NF two-way"])
  expect undo_lines(hairpin_with([tracks.replace("800", "886")]), earlier) == ["undo: restore ford"]
  expect undo_lines(hairpin_with([tracks.replace("800", "886.01")]), earlier) == [no_undo]
}

test "an undo mends a detour if it takes the points apart" {
  far = "{hairpin}\njunction far 0 900"
  earlier = read_map(far.replace("north N NE", "north far NE"))
  expect undo_lines(read_map(far), earlier) == ["undo: restore north"]
}

test "an undo can free a street by leaving it a dead end to turn round at" {
  close = "segment close B D two-way"
  earlier = short_street_with([close, "segment stub G F one-way"])
  map = short_street_with([close, "segment stub E D one-way"])
  expect undo_lines(map, earlier) == ["undo: restore stub"]
}

test "the shortlist leaves out no undo that a trial would pass" (seed: u64) {
  layout = each(Layout.all)
  for offset in 0..20 {
    (text, earlier_text) = random_edited_town(seed +% u64(offset), layout)
    (map, earlier, limits) = (read_map(text), read_map(earlier_text), layout.limits)
    (history, result) = (History(map, earlier), review(map, earlier, limits))
    (pockets, goals) =
      (result.comparison.new_pockets, goals_of(map, result.found, result.comparison))
    all = List.filled_by(goals.size, position => Size(position))
    for undo in history.undos() {
      candidate = Candidate { undo, detours: all }
      mended =
        try_undo(history, result.found.access, pockets, goals, candidate, limits.max_distance)
      expect mended.pockets.all(position => result.undos.pockets[position].has(undo))
      expect mended.detours.all(position => result.undos.detours[position].has(undo))
    }
  }
}
