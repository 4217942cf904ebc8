import ./access { Access }
import ./findings { Limits, check }
import ./map_file { read_map }
import ./model_joins
import ./model_repairs
import ./model_report { expected_report }
import ./pockets { find_pockets }
import ./report { describe }
import ./samples { Layout, lone_road, long_street, no_repair, random_split_town_text, repair_lines }

fn repairs_beside_street(lines: Str) -> List<Text> { repair_lines("{long_street}\n{lines}") }

test "names the shortest join, to a side or an end, and in a tie from the first junction" {
  expect repairs_beside_street("""
    junction crescent-a 500 -20
    junction crescent-b 550 -80
    junction crescent-c 600 -12
    segment crescent-1 crescent-a crescent-b two-way
    segment crescent-2 crescent-b crescent-c two-way
    {lone_road("dock", "1009 12", "1100 200")}
    junction parade-east 900 10
    junction parade-west 700 10
    segment parade parade-west parade-east two-way
    """)
    == [
      "repair: join crescent-2 at crescent-c to high-3 at (600, 0), 12 m away",
      "repair: join high-3 at east to dock at dock-top, 15 m away",
      "repair: join parade at parade-east to high-3 at (900, 0), 10 m away",
    ]
}

test "a pocket that has a boundary, or a repair already, is as it was" {
  expect repairs_beside_street("""
    junction alley-bend 400 -100
    junction alley-end 500 -9
    segment alley-1 church alley-bend one-way
    segment alley-2 alley-bend alley-end two-way
    {lone_road("mews", "700 18", "900 3")}
    """)
    == [no_repair, "repair: join mews at mews-end to high-3 at (900, 0), 3 m away"]
}

test "in a tie between segments, it's the first that's joined" {
  expect repairs_beside_street("""
    junction corner 1000 -40
    junction back 0 -40
    segment link east corner two-way
    segment back-lane back corner two-way
    {lone_road("yard", "600 -20", "700 -20")}
    """)
    == ["repair: join yard at yard-top to high-3 at (600, 0), 20 m away"]
}

test "a pocket isn't joined to another, nor from a junction that isn't a dead end" {
  expect repairs_beside_street("""
    {lone_road("orchard", "600 -10", "600 -200")}
    {lone_road("yard", "590 -100", "500 -100")}
    junction left 750 -90
    junction bend 800 -10
    junction right 850 -90
    segment crescent-1 left bend two-way
    segment crescent-2 bend right two-way
    """)
    == [
      "repair: join orchard at orchard-top to high-3 at (600, 0), 10 m away",
      no_repair,
      no_repair,
    ]
}

test "a nearer road on another level is passed over" {
  orchard = lone_road("orchard", "600 -20", "600 -200")
  expect repairs_beside_street(orchard.replace("two-way", "two-way level 1")) == [no_repair]
  expect repairs_beside_street("""
    {orchard}
    junction high-up 500 -15
    junction far-up 1000 -15
    segment ramp east far-up two-way level 1
    segment flyover far-up high-up two-way level 1
    """)
    == ["repair: join orchard at orchard-top to high-3 at (600, 0), 20 m away"]
}

test "the foot of a bridge isn't joined" {
  expect repairs_beside_street("""
    junction over 1000 -300
    segment bridge east over two-way level 1
    {lone_road("dock", "1009 12", "1100 200")}
    """)
    == [no_repair]
}

test "a road that passes under a bridge isn't joined to the bridge's approach" {
  bridge = "junction over 1200 0\nsegment bridge east over two-way level 1"

  // Each ends 16 m from high-3. One crosses at a slant, and the other 10 m from the bridge's foot.
  road = each(lone_road("under", "900 16", "1300 -16"), """
    junction south 1010 -100
    junction north 1010 15
    junction under-top 900 16
    segment across south north two-way
    segment under north under-top two-way
    """)
  expect repairs_beside_street("{bridge}\n{road}") == [no_repair]
  expect repairs_beside_street(road)
    == ["repair: join under at under-top to high-3 at (900, 0), 16 m away"]
}

test "a join that would free nothing isn't named" {
  orchard = lone_road("orchard", "600 -8", "600 -200")
  expect repairs_beside_street(
    each(
      orchard.replace("two-way", "one-way"),
      orchard.replace("top orchard-end two-way", "end orchard-top one-way"),
      "{orchard}ban orchard onto orchard at orchard-end",
    )
  ) == [no_repair]
}

const crescent = """
  junction a 500 -8
  junction b 550 -80
  junction c 600 -12
  segment crescent-1 a b two-way
  segment crescent-2 b c two-way
  """

// A car can't turn round at c, so it can only use crescent-2 if that's where the join is.
const forked_crescent = """
  {crescent}
  junction yard 550 -200
  segment drive b yard two-way
  ban crescent-2 onto crescent-2 at c
  """

test "a shorter join that doesn't free the whole pocket gives way to one that does" {
  expect repairs_beside_street(
    each("{crescent}\nban crescent-2 onto crescent-2 at c", forked_crescent)
  ) == ["repair: join crescent-2 at c to high-3 at (600, 0), 12 m away"]
}

test "but not if it's within --gap, and so was a partial repair already" {
  expect repairs_beside_street(forked_crescent.replace("500 -8", "500 -3")) == [
    "partial repair: join crescent-1 at a to high-3 at (500, 0), 3 m away (frees 2 of 3 segments)",
  ]
}

test "a far join may be within --gap, if a loose end ruled out the gap's preferred join" {
  expect repairs_beside_street("""
    junction tip 396 2
    segment ramp market tip two-way level 1
    {lone_road("lane", "403 -3", "403 -100")}
    junction yard 500 -100
    junction farm 403 -200
    segment drive lane-end yard one-way
    segment track lane-end farm two-way
    """)
    == [
      "partial repair: join lane at lane-top to high-3 at (403, 0), 3 m away (frees 2 of 3 segments)",
    ]
}

test "if none frees the whole pocket, the shortest is named as a partial repair" {
  expect repairs_beside_street("{crescent}\njunction yard 550 -200\nsegment drive b yard one-way")
    == [
      "partial repair: join crescent-1 at a to high-3 at (500, 0), 8 m away (frees 2 of 3 segments)",
    ]
}

test "gives the model's whole report on a split town" (seed: u64) {
  layout = each(Layout.all)
  map = read_map(random_split_town_text(seed, layout))
  found = check(map, layout.limits)
  expect describe(map, found) == expected_report(map, layout.limits, found.detours)
}

// This one knows nothing of how a join is chosen.
test "looking further only gives one join to a pocket that had nothing" (seed: u64) {
  layout = each(Layout.all)
  (map, limits) = (read_map(random_split_town_text(seed, layout)), layout.limits)
  (was, now) = (check(map, Limits { ..limits, max_reach: 0 }), check(map, limits))
  expect describe(map, check(map, Limits { ..limits, max_reach: limits.max_gap }))
    == describe(map, was)
  expect now.detour_repairs == was.detour_repairs
  for index, repairs in now.pocket_repairs {
    if repairs == was.pocket_repairs[index] { continue }
    expect was.pocket_repairs[index].is_empty() and now.pockets[index].boundary.is_empty()
    [repair] = repairs else panic("it gets just one")
    :join(join) = repair.change else panic("it's a join")
    expect join.gap <= limits.max_reach

    // One that's within the gap would have been named already, unless it's a partial fallback.
    is_partial = repair.freed_count < now.pockets[index].segments.size
    expect join.gap > limits.max_gap
      or (is_partial and not model_joins.preferred_joins(map, limits.max_gap).has(join))
    expect (map.position(join.first).distance_to(map.position(join.second)) - join.gap).abs() <= 3
  }
}

test "chooses the join that the model does by trying them all" (seed: u64) {
  layout = each(Layout.all)
  map = read_map(random_split_town_text(seed, layout))
  max_gap = layout.limits.max_gap
  max_reach = max_gap * each(2, 20)
  roads = Roads(map.network)
  access = Access(roads)
  pockets = find_pockets(roads, access).filter(pocket => pocket.boundary.is_empty())
  expect find_far_joins(RepairSearch(map, roads, access, max_gap), pockets, max_reach)
    == pockets.filter_map(
      pocket => model_repairs.far_repair(map, pocket.segments, max_gap, max_reach)?.0
    )
}
