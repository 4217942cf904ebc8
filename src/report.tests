import ./findings { check }
import ./map_file { read_map }
import ./samples { hairpin_with, short_street_with, usual_limits }

fn report_on(lines: [Str]) -> Text {
  map = short_street_with(lines)
  describe(map, check(map, usual_limits)).trim_end()
}

test "a pocket names its segments, pickup points, boundary and banned turns" {
  expect report_on([
    "segment bd B D two-way",
    "segment ef E F two-way",
    "ban bd onto ab at B",
    "ban bd onto bc at B",
    "ban gh onto gh at G",
    "pickup clinic 100 50 on bd",
    "pickup school 50 0 on ab",
  ]) == """
    Pocket 1: no exit
      segments: bd
      pickup point: clinic, on bd (no exit)
      boundary at B: inside bd; outside ab, bc
      banned turn: bd onto ab at B
      banned turn: bd onto bc at B
      no single reversed direction or missing join mends it

    Pocket 2: no entrance or exit
      segments: ef
      boundary: none, as it meets the main network nowhere
      no single reversed direction or missing join mends it

    Checked 6 segments and 2 pickup points, and found 2 pockets and 0 detours.
    """
}

test "names a repair, and says if it frees only part of the pocket" {
  street: List<Str> = ["segment bd B D one-way", "segment ed E D one-way", "segment ec E C one-way"]
  expect report_on(street).contains("\n  repair: reverse ed, to run from D to E\n\n")
  expect report_on(street + ["segment ef E F one-way"])
    .contains("\n  partial repair: reverse ed, to run from D to E (frees 3 of 4 segments)\n\n")
}

test "says where to make a join" {
  expect report_on(["junction X 200.3 0.4", "segment ex E X two-way"])
    .contains("\n  repair: join bc/cg at C to ex at X, 0.5 m away\n\n")
  expect report_on(["junction X 150.25 -100", "junction Y 150.25 100", "segment xy X Y two-way"])
    .contains("\n  repair: join bc at (150.25, 0) to xy at (150.25, 0), 0 m away\n\n")
}

test "says when there's no main network" {
  map = read_map("junction A 0 0\njunction B 9 0\nsegment ab A B one-way")
  expect describe(map, check(map, usual_limits))
    .ends_with("The map has no main network, as no car can drive in a circuit on it.\n")
}

test "a detour names its route, and what closes the short way" {
  map = hairpin_with(["segment bridge S N one-way", "ban north onto bridge at N"])
  expect describe(map, check(map, usual_limits)) == """
    Detour 1: clinic to school
      100 m apart, but 2,080 m by road, and 120 m back
      route: north, bend, south
      boundary: the short way takes the banned turn north onto bridge at N
      boundary: the short way goes against one-way bridge
      no single reversed direction or missing join mends it

    Checked 4 segments and 2 pickup points, and found 0 pockets and 1 detour.

    """
  bare = hairpin_with([])
  expect describe(bare, check(bare, usual_limits))
    .contains("\n  boundary: no short road links south to north\n")
}

test "a detour's repair says how long the drive becomes" {
  map = hairpin_with(["junction X 0 97", "segment bridge S X two-way"])
  expect describe(map, check(map, usual_limits)).contains(
    "\n  repair: join north at N to bridge at X, 3 m away (the longer drive becomes 120 m)\n\n"
  )
}
