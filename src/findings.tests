// Tests of which repairs a finding gets, and mostly of the joins that are tried only as fallbacks.
import ./model_repairs
import ./model_report { expected_report }
import ./report { describe }
import ./samples {
  Layout, no_repair, random_side_road, random_town, repair_lines, report_of, side_road_limits,
}

// A one-way lane begins 1 m from the high street, 3 m before the dead end where cars turn round.
// Joining it to that dead end would trap high-1.
const lane_by_dead_end = """
  junction west 0 0
  junction mid 200 0
  junction east 400 0
  junction gate 397 -1
  junction bend 300 -100
  segment high-1 west mid two-way
  segment high-2 mid east two-way
  segment lane-1 gate bend one-way
  segment lane-2 bend mid one-way
  ban lane-2 onto high-1 at mid
  pickup clinic 300 -100 on lane-1
  """

const side_join = "repair: join lane-1 at gate to high-2 at (397, 0), 1 m away"

// A close crosses the high street 2 m beyond its kerb, where a join would only cut the corner.
const crossing_close = """
  junction west 0 0
  junction corner 100 0
  junction east 400 0
  junction bend 120 -15
  junction kerb 120 -2
  junction end 120 80
  segment high-1 west corner two-way
  segment high-2 corner east two-way
  segment close-1 corner bend two-way
  segment close-2 bend kerb two-way
  segment close-3 kerb end two-way
  ban high-1 onto close-1 at corner
  ban high-2 onto close-1 at corner
  """

const crossing_join = "repair: join high-2 at (120, 0) to close-3 at (120, 0), 0 m away"

test "a lane is joined to the side of a street if joining it to the end won't do" {
  expect report_of(lane_by_dead_end) == """
    Pocket 1: no entrance
      segments: lane-1, lane-2
      pickup point: clinic, on lane-1 (no entrance)
      boundary at mid: inside lane-2; outside high-1, high-2
      banned turn: lane-2 onto high-1 at mid
      repair: join lane-1 at gate to high-2 at (397, 0), 1 m away

    Checked 4 segments and 1 pickup point, and found 1 pocket and 0 detours.

    """
}

test "streets are joined where they cross if the junction beside it won't do" {
  expect repair_lines(crossing_close) == [crossing_join]
}

test "such a join mends a detour too" {
  expect repair_lines("""
    {crossing_close}
    junction far 1200 80
    segment ring-1 east far two-way
    segment ring-2 far end two-way
    pickup shop 90 0 on high-1
    pickup school 120 50 on close-3
    """)
    == ["{crossing_join} (the longer drive becomes 80 m)"]
}

test "it takes the place of a pocket's partial repairs" {
  map = "{lane_by_dead_end}\nsegment lane-3 bend mid one-way\nban lane-3 onto high-1 at mid"
  expect repair_lines(map) == [side_join]
  expect repair_lines(map, max_gap: 50).first()
    == "partial repair: reverse lane-2, to run from mid to bend (frees 2 of 3 segments)"
}

test "it's never a partial repair itself" {
  expect repair_lines("{lane_by_dead_end}\njunction yard 300 -200\nsegment drive yard bend one-way")
    == [no_repair]
}

test "it isn't added to a finding that has a plain repair" {
  expect repair_lines(lane_by_dead_end.replace("ban lane-2 onto high-1 at mid", ""))
    == ["repair: join high-2 at east to lane-1 at gate, 3.16 m away"]
}

test "it's still tried when another finding has a plain repair" {
  expect repair_lines("""
    {lane_by_dead_end}
    junction X 100 2
    junction Y 100 90
    segment spur X Y two-way
    """)
    == [side_join, "repair: join spur at X to high-1 at (100, 0), 2 m away"]
}

test "it isn't made between levels" {
  expect repair_lines(lane_by_dead_end.replace("gate bend one-way", "gate bend one-way level 1"))
    == [no_repair]
  expect repair_lines(crossing_close.replace("kerb end two-way", "kerb end two-way level 1"))
    == [no_repair]
}

test "gives the model's whole report on a side road" (seed: u64) {
  (map, limits) = (random_side_road(seed), side_road_limits)
  found = check(map, limits)
  expect describe(map, found) == expected_report(map, limits, found.detours)
}

// The two tests below know nothing of which kind of join is preferred, or tried first.
test "if any one change frees a whole pocket, a repair that does is named" (seed: u64) {
  (map, limits) = (random_side_road(seed), side_road_limits)
  found = check(map, limits)
  for change in model_repairs.all_changes(map, limits.max_gap) {
    freed = model_repairs.freed_by(map.network, change) else continue
    for index, pocket in found.pockets {
      if not pocket.segments.all(id => freed.has(id)) { continue }
      expect found.pocket_repairs[index].any(repair => repair.freed_count == pocket.segments.size)
    }
  }
}

test "if any one change mends a detour, a repair is named" (seed: u64) {
  (map, limits) = (random_side_road(seed), side_road_limits)
  found = check(map, limits)
  changes = model_repairs.all_changes(map, limits.max_gap)
  for index, detour in found.detours {
    if not found.detour_repairs[index].is_empty() { continue }
    for change in changes {
      length = model_repairs.drive_after(map.network, change, detour.from.place, detour.to.place)
        else continue
      expect length > limits.max_drive or 2 * length > detour.drives.there
    }
  }
}

test "a finding's repairs don't depend on which others are repaired" (seed: u64) {
  layout = each(Layout.all)
  (map, limits) = (random_town(seed, layout), layout.limits)
  all = check(map, limits)
  for index, repairs in all.pocket_repairs {
    var found = survey(map, limits)
    found.add_repairs(map, limits, [index], [])
    expect found.pocket_repairs[index] == repairs
  }

  for index, shortcuts in all.detour_repairs {
    var found = survey(map, limits)
    found.add_repairs(map, limits, [], [index])
    expect found.detour_repairs[index] == shortcuts
  }
}
