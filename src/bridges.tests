import random
import ./map_file { read_map }
import ./model_joins
import ./model_report { metres }
import ./samples {
  Layout, lone_road, long_street, no_repair, random_split_town_text, repair_lines, report_of,
}

// A bridge crosses the bypass from the north, and nothing goes on from its south foot.
const bridge_to_nowhere = """
  junction west -500 0
  junction east 500 0
  junction north 0 200
  junction foot-n 0 10
  junction foot-s 0 -10
  segment bypass west east two-way
  segment link west north two-way
  segment north-approach north foot-n two-way
  segment bridge foot-n foot-s two-way level 1
  """

test "an approach that isn't connected to its bridge isn't joined to the road below" {
  expect report_of("""
    {bridge_to_nowhere}
    junction lane-top 0 -10
    junction farm 0 -200
    segment south-approach lane-top farm two-way
    """)
    == """
      Pocket 1: no entrance or exit
        segments: south-approach
        boundary: none, as it meets the main network nowhere
        no single reversed direction or missing join mends it

      Checked 5 segments and 0 pickup points, and found 1 pocket and 0 detours.

      """
}

test "a loose end rules out a join within --gap of it, or within the join's own length" {
  expect repair_lines("""
    junction west -500 0
    junction east 1000 0
    junction n1 0 200
    junction n2 300 200
    junction n3 600 200
    segment bypass west east two-way
    segment link west n1 two-way
    segment top-1 n1 n2 two-way
    segment top-2 n2 n3 two-way
    junction mouth 0 -4
    segment tunnel n1 mouth two-way level -1
    {lone_road("cutting", "0 -4.5", "0 -200")}
    junction foot-a 300 -8
    segment bridge-a n2 foot-a two-way level 1
    {lone_road("ash", "308 -8", "308 -200")}
    junction foot-b 600 -8
    segment bridge-b n3 foot-b two-way level 1
    {lone_road("birch", "608.01 -8", "608.01 -200")}
    """)
    == [no_repair, no_repair, "repair: join birch at birch-top to bypass at (608.01, 0), 8 m away"]
}

// Returns the repairs of a yard that's on `level`, and stops 2 m short of a spur that's on it too.
// Another road, on `other_level`, runs from the high street to a dead end at `tip`.
fn repairs_beside_tip(level: Int, other_level: Int, tip: Str) -> List<Text> {
  repair_lines("""
    {long_street}
    junction quay 1000 300
    segment spur east quay two-way level {level}
    {lone_road("yard", "998 100", "900 100").replace("two-way", "two-way level {level}")}
    junction tip {tip}
    segment other church tip two-way level {other_level}
    """)
}

const yard_join = "repair: join yard at yard-top to spur at (1000, 100), 2 m away"

test "a loose end counts up to --gap from either end of a join" {
  (level, other_level) = each((0, 1), (0, -1), (1, 2))
  expect repairs_beside_tip(level, other_level, each("998 95", "1000 95")) == [no_repair]
  expect repairs_beside_tip(level, other_level, "998 94.99") == [yard_join]
}

test "a dead end on the ground, or on the join's own level, doesn't rule it out" {
  expect repairs_beside_tip(1, each(0, 1), "998 95").has(yard_join)
}

test "a loose end rules out a join where roads cross" {
  map = """
    {long_street}
    {lone_road("lane", "600 100", "600 -100")}
    junction tip 597 -4
    segment ramp church tip two-way level 1
    """
  expect repair_lines(map) == [no_repair]
  expect repair_lines(map, max_gap: 4_99)
    == ["repair: join high-3 at (600, 0) to lane at (600, 0), 0 m away"]
}

test "a far join that's ruled out gives way to a longer one from the same dead end" {
  expect repair_lines("""
    {long_street}
    junction corner 1000 -30
    junction back 500 -30
    segment link east corner two-way
    segment back-lane back corner two-way
    junction tip 600 9
    segment ramp church tip two-way level 1
    {lone_road("yard", "600 -12", "300 -40")}
    """)
    == ["repair: join yard at yard-top to back-lane at (600, -30), 18 m away"]
}

test "rules out just the joins that the model does" (seed: u64) {
  map = read_map(random_split_town_text(seed, each(Layout.all)))
  roads = Roads(map.network)
  loose_ends = LooseEnds(map, roads)
  max_gap = each(0, 25, 1_00, 5_00)
  for join in model_joins.all_joins(map, 5_00) {
    expect loose_ends.are_near(map, :join(join), max_gap)
      == model_joins.has_loose_end_near(map, join, max_gap)
    expect has_short_way_over(map, roads, :join(join), max_gap)
      == model_joins.has_way_over(map, join, 20 * max_gap)
  }
}

// This knows nothing of how the limit is measured.
test "no join hides a gap at the foot of a bridge or a tunnel, however it's drawn" (seed: u64) {
  var rng = random.new(seed)
  (x, y) = (rng.below(20_00) - 10_00, -1 - rng.below(21_00))
  (top_x, top_y) = (x + rng.below(7_00) - 3_50, y + rng.below(7_00) - 3_50)
  approach = lone_road("approach", "{metres(top_x)} {metres(top_y)}", "{metres(top_x)} -200")
  town = bridge_to_nowhere
    .replace("0 -10", "{metres(x)} {metres(y)}")
    .replace("level 1", "level {each(1, -1)}")
  pocket = "{town}\n{approach}"
  expect repair_lines(pocket) == [no_repair]

  // It's the bridge that rules the join out.
  expect repair_lines(pocket.replace("segment bridge", "# ")) != [no_repair]

  // With a long way round to its other end, it's a detour.
  expect repair_lines("""
    {pocket}
    junction far 1500 -200
    segment ring-1 east far two-way
    segment ring-2 far approach-end two-way
    pickup shop 50 0 on bypass
    pickup school 0 -50 on approach
    """)
    == [no_repair]
}

// A road from the town crosses a 20 m bridge at (0, 0), and goes on south to a farm.
const bridge_road = """
  junction town 0 400
  junction foot-n 0 10
  junction foot-s 0 -10
  junction farm 0 -200
  segment north-approach town foot-n two-way
  segment bridge foot-n foot-s two-way level 1
  segment south-approach foot-s farm two-way
  """

test "a lane that bends after passing under a bridge isn't joined to the approach" {
  expect report_of("""
    {bridge_road}
    junction yard -300 0
    junction under 6 0
    junction bend 4 -20
    junction barn 60 -200
    segment lane-1 yard under two-way
    segment lane-2 under bend two-way
    segment lane-3 bend barn two-way
    """)
    == """
      Pocket 1: no entrance or exit
        segments: lane-1, lane-2, lane-3
        boundary: none, as it meets the main network nowhere
        no single reversed direction or missing join mends it

      Checked 6 segments and 0 pickup points, and found 1 pocket and 0 detours.

      """
}

test "there's no join if the way over the bridge is at most 20 times the gap" {
  // It's exactly 100 m from the gate, back under the bridge and over it to the road beside the
  // gate.
  map = """
    {bridge_road}
    junction yard -300 0
    junction under 30 0
    junction bend 30 -22
    junction gate 4 -22
    segment lane-1 yard under two-way
    segment lane-2 under bend two-way
    segment lane-3 bend gate two-way
    """
  expect repair_lines(map) == [no_repair]
  expect repair_lines(map.replace("-22", "-22.01"))
    == ["repair: join lane-3 at gate to south-approach at (0, -22.01), 4 m away"]
}

// Returns the repairs of a lane that passes under the bridge and then takes these bends.
fn repairs_of_lane(bends: [Str], max_gap: Int = 5_00) -> List<Text> {
  var map = "{bridge_road}\njunction yard -300 0\n", previous: Text = "yard"
  for index, bend in bends {
    map.add("junction k{index} {bend}\nsegment lane-{index} {previous} k{index} two-way\n")
    previous = "k{index}"
  }

  repair_lines(map, max_gap)
}

test "that limit is set by --gap for a far join too" {
  // It's 92 m from the lane's end, over the bridge, to the road beside it.
  bends: List<Str> = ["36 0", "36 -20", "20 -20"]
  expect repairs_of_lane(["26 0", "20 -20"]) == [no_repair]
  expect repairs_of_lane(bends) == [no_repair]
  expect repairs_of_lane(bends, max_gap: 4_59)
    == ["repair: join lane-2 at k2 to south-approach at (0, -20), 20 m away"]
}

test "and it holds where the lane comes back to cross the approach" {
  expect repairs_of_lane(["30 0", "30 -20", "-50 -20"]) == [no_repair]
  expect repairs_of_lane(["30 0", "30 -20.01", "-50 -20.01"])
    == ["repair: join south-approach at (0, -20.01) to lane-2 at (0, -20.01), 0 m away"]
}

test "two roads that both pass under one flyover are still joined" {
  expect repair_lines("""
    {long_street}
    {lone_road("lane", "600 -2", "640 -42")}
    {lone_road("flyover", "620 100", "620 -100").replace("two-way", "two-way level 1")}
    """)
    == ["repair: join lane at lane-top to high-3 at (600, 0), 2 m away", no_repair]
}

// This knows nothing of how the way is measured. The lane's bends are all within 45 m by road of
// the bridge, and so is every place on the approaches that's as close in a straight line.
test "a lane isn't joined to the approach of the bridge it has just passed, however it bends" (
  seed: u64,
) {
  var rng = random.new(seed)
  var x = 1 + rng.below(10_00), y = 0
  var lane = "junction yard -300 0\njunction k0 {metres(x)} 0\nsegment lane yard k0 two-way\n"
  last = 1 + rng.below(3)
  for bend in 1..=last {
    (x, y) = (x + rng.below(9_00) - 6_00, y - rng.below(10_00))
    lane.add("junction k{bend} {metres(x)} {metres(y)}\n")
    lane.add("segment lane-{bend} k{bend - 1} k{bend} two-way\n")
  }

  // The town is the larger, so that the lane is the pocket.
  var town = bridge_road.replace("level 1", "level {each(1, -1)}")
  for street in 0..3 {
    town.add("\njunction t{street} {100 * street} 500\nsegment t{street} town t{street} two-way")
  }

  pocket = "{town}\n{lane}"
  expect repair_lines(pocket) == [no_repair]

  // With a long way round to its other end, it's a detour.
  expect repair_lines("""
    {pocket}
    junction far -900 400
    segment ring-1 town far two-way
    segment ring-2 far yard two-way
    pickup shop 0 -60 on south-approach
    pickup school -50 0 on lane
    """)
    == [no_repair]
}

test "around one of two towns, finds the model's overpasses between them" (seed: u64) {
  map = read_map(random_split_town_text(seed, each(Layout.all)))
  max_gap = each(0, 2_00, 25_00)
  ids = List.filled_by(map.network.segments.size, id => Size(id))
  own = ids.filter(id => map.segment_names[id].starts_with("t"))
  index = LineIndex(ids.map(id => map.line(id)))
  found = Overpasses.around(map, Roads(map.network), index, own, max_gap)
  expected = model_joins.overpasses(map, max_gap)
  for one in own {
    for other in ids.filter(id => not own.has(id)) {
      expect found.separate([one], [other]) == expected.has((one, other))
    }
  }
}
