import ./findings { Limits, check }
import ./map_file { read_map }
import ./model
import ./model_repairs
import ./samples { Layout, short_street_with, random_town, random_town_text, usual_limits }
import ./street_map { StreetMap }

fn repairs_in(map: StreetMap, limits: Limits = usual_limits) -> List<List<(Change, Int)>> {
  check(map, limits).pocket_repairs
    .map(repairs => repairs.map(each => (each.change, each.freed_count)))
}

test "either of two one-way streets that meet head on can be reversed" {
  map = short_street_with(["segment bd B D one-way", "segment cd C D one-way"])
  expect repairs_in(map) == [[(Change.reverse(4), 2), (Change.reverse(5), 2)]]
}

test "a reversal isn't suggested if it would need a banned turn" {
  map = short_street_with([
    "segment bd B D one-way",
    "segment cd C D one-way",
    "ban cd onto bd at D",
  ])
  expect repairs_in(map) == [[(Change.reverse(5), 2)]]
}

test "a reversal isn't suggested if it would trap another street" {
  // Reversing dc would give db a way in, but leave bd with no way out.
  map = short_street_with([
    "segment bd B D one-way",
    "segment dc D C one-way",
    "segment db D B one-way",
    "ban bd onto db at D",
  ])
  expect repairs_in(map) == [[(Change.reverse(6), 1)]]
  expect model.verdicts(model_repairs.changed(map.network, :reverse(5)).network)[4..]
    == ["no exit", "fine", "fine"]
}

test "a repair can make a map's first circuit" {
  map = read_map("""
    junction A 0 0
    junction B 9 0
    junction C 0 9
    segment ab A B one-way
    segment bc B C one-way
    segment ac A C one-way
    """)
  expect repairs_in(map) == [[(Change.reverse(2), 3)]]
}

test "a repair is found even if it only serves the other direction of a ring road" {
  map = read_map("""
    junction A 0 0
    junction B 100 0
    junction C 50 100
    junction D 50 -100
    segment ab A B two-way
    segment bc B C two-way
    segment ca C A two-way
    segment ad A D one-way
    segment bd B D one-way
    ban ca onto ad at A
    ban ab onto bd at B
    ban bd onto bc at B
    """)
  expect repairs_in(map) == [[(Change.reverse(3), 2), (Change.reverse(4), 2)]]
}

fn freed_counts(lines: [Str]) -> List<List<Int>> {
  repairs_in(short_street_with(lines)).map(repairs => repairs.map(repair => repair.1))
}

test "a crossing is a repair on the same level, and never on another" {
  (top, bottom) = ("junction X 150 100", "junction Y 150 -100")
  expect freed_counts([top, bottom, "segment xy X Y two-way"]) == [[1]]
  expect freed_counts([top, bottom, "segment xy X Y two-way level 1"]) == [[]]
  expect freed_counts([top, bottom, "segment xy X Y two-way level -1"]) == [[]]
}

test "a join isn't suggested if the street would still have no exit" {
  expect freed_counts(["junction X 150 2", "segment xe X E one-way"]) == [[]]
}

test "a join isn't suggested if it takes away a turning place that cars need" {
  // Once H isn't a dead end, a car that reaches it could only go on to the banned U-turn at F.
  expect freed_counts(["junction X 402 0", "segment xf X F two-way"]) == [[1]]
  expect freed_counts(["junction X 402 0", "segment xf X F two-way", "ban xf onto xf at F"]) == [[]]
}

test "a ban still holds on a segment that a join cuts" {
  lines: List<Str> = ["junction X 250 102", "junction Y 250 200", "segment xy X Y two-way"]
  loop_road: List<Str> = [
    "segment ce C E one-way",
    "segment ef E F one-way",
    "segment fg F G one-way",
  ]
  expect freed_counts(lines + loop_road) == [[1]]
  expect freed_counts(lines + loop_road + ["ban ef onto fg at F"]) == [[], []]
}

test "finds all that the model does by trying every change" (seed: u64) {
  layout = each(Layout.all)
  map = random_town(seed, layout)
  expect repairs_in(map, layout.limits) == model_repairs.pocket_repairs(map, layout.limits)
}

test "finds all that the model does when every street is one-way" (seed: u64) {
  // Many of these maps have no main network.
  layout = each(Layout.all)
  map = read_map(random_town_text(seed, layout).replace("two-way", "one-way"))
  expect repairs_in(map, layout.limits) == model_repairs.pocket_repairs(map, layout.limits)
}
