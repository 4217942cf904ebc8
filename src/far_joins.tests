import ./map_file { read_map }
import ./model
import ./pockets { find_pockets }
import ./samples { Layout, random_split_town_text }

test "chooses the join that the model does by trying them all" (seed: u64) {
  layout = each(Layout.all)
  map = read_map(random_split_town_text(seed, layout))
  max_reach = layout.limits.max_gap * each(2, 20)
  roads = Roads(map.network)
  access = Access(roads)
  pockets = find_pockets(roads, access).filter(pocket => pocket.boundary.is_empty())
  expect find_far_joins(map, roads, access, pockets, max_reach)
    == pockets.filter_map(pocket => model.far_repair(map, pocket.segments, max_reach)?.0)
}
