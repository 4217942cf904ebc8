import ./map_file { read_map }
import ./model
import ./pockets { find_pockets }
import ./samples { Layout, lone_road, long_street, no_repair, random_split_town_text, repair_lines }

fn repairs_beside_street(lines: Str) -> List<Text> { repair_lines("{long_street}\n{lines}") }

test "names the shortest join, to a side or an end, and in a tie from the first junction" {
  expect repairs_beside_street("""
    junction crescent-a 500 -20
    junction crescent-b 550 -80
    junction crescent-c 600 -12
    segment crescent-1 crescent-a crescent-b two-way
    segment crescent-2 crescent-b crescent-c two-way
    {lone_road("dock", "1009 12", "1100 200")}
    junction parade-east 900 10
    junction parade-west 700 10
    segment parade parade-west parade-east two-way
    """)
    == [
      "repair: join crescent-2 at crescent-c to high-3 at (600, 0), 12 m away",
      "repair: join high-3 at east to dock at dock-top, 15 m away",
      "repair: join parade at parade-east to high-3 at (900, 0), 10 m away",
    ]
}

test "a pocket that has a boundary, or a repair already, is as it was" {
  expect repairs_beside_street("""
    junction alley-bend 400 -100
    junction alley-end 500 -9
    segment alley-1 church alley-bend one-way
    segment alley-2 alley-bend alley-end two-way
    {lone_road("mews", "700 18", "900 3")}
    """)
    == [no_repair, "repair: join mews at mews-end to high-3 at (900, 0), 3 m away"]
}

test "chooses the join that the model does by trying them all" (seed: u64) {
  layout = each(Layout.all)
  map = read_map(random_split_town_text(seed, layout))
  max_reach = layout.limits.max_gap * each(2, 20)
  roads = Roads(map.network)
  access = Access(roads)
  pockets = find_pockets(roads, access).filter(pocket => pocket.boundary.is_empty())
  expect find_far_joins(map, roads, access, pockets, max_reach)
    == pockets.filter_map(pocket => model.far_repair(map, pocket.segments, max_reach)?.0)
}
