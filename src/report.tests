import ./samples { hairpin, report_of, short_street }

test "a pocket names its segments, pickup points, boundary and banned turns" {
  map = """
    {short_street}
    segment bd B D two-way
    segment ef E F two-way
    ban bd onto ab at B
    ban bd onto bc at B
    ban gh onto gh at G
    pickup clinic 100 50 on bd
    pickup school 50 0 on ab
    """
  expect report_of(map) == """
    Pocket 1: no exit
      segments: bd
      pickup point: clinic, on bd (no exit)
      boundary at B: inside bd; outside ab, bc
      banned turn: bd onto ab at B
      banned turn: bd onto bc at B
      no single reversed direction or missing join mends it

    Pocket 2: no entrance or exit
      segments: ef
      boundary: none, as it meets the main network nowhere
      no single reversed direction or missing join mends it

    Checked 6 segments and 2 pickup points, and found 2 pockets and 0 detours.

    """
}

test "names a repair, and says if it frees only part of the pocket" {
  map = "{short_street}\nsegment bd B D one-way\nsegment ed E D one-way\nsegment ec E C one-way"
  expect report_of(map).contains("\n  repair: reverse ed, to run from D to E\n\n")
  expect report_of("{map}\nsegment ef E F one-way")
    .contains("\n  partial repair: reverse ed, to run from D to E (frees 3 of 4 segments)\n\n")
}

test "says where to make a join" {
  expect report_of("{short_street}\njunction X 200.3 0.4\nsegment ex E X two-way")
    .contains("\n  repair: join bc/cg at C to ex at X, 0.5 m away\n\n")
  crossing = "junction X 150.25 -100\njunction Y 150.25 100\nsegment xy X Y two-way"
  expect report_of("{short_street}\n{crossing}")
    .contains("\n  repair: join bc at (150.25, 0) to xy at (150.25, 0), 0 m away\n\n")
}

test "says when there's no main network" {
  map = "junction A 0 0\njunction B 9 0\nsegment ab A B one-way"
  expect report_of(map)
    .ends_with("The map has no main network, as no car can drive in a circuit on it.\n")
}

test "a detour names its route, and what closes the short way" {
  map = "{hairpin}\nsegment bridge S N one-way\nban north onto bridge at N"
  expect report_of(map) == """
    Detour 1: clinic to school
      100 m apart, but 2,080 m by road, and 120 m back
      route: north, bend, south
      boundary: the short way takes the banned turn north onto bridge at N
      boundary: the short way goes against one-way bridge
      no single reversed direction or missing join mends it

    Checked 4 segments and 2 pickup points, and found 0 pockets and 1 detour.

    """
  expect report_of(hairpin).contains("\n  boundary: no short road links south to north\n")
}

test "a detour's repair says how long the drive becomes" {
  map = "{hairpin}\njunction X 0 97\nsegment bridge S X two-way"
  expect report_of(map).contains(
    "\n  repair: join north at N to bridge at X, 3 m away (the longer drive becomes 120 m)\n\n"
  )
}
