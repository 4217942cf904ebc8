import ./map_file { read_map }
import ./model
import ./samples { Layout, random_split_town_text }

test "around one of two towns, finds the model's overpasses between them" (seed: u64) {
  map = read_map(random_split_town_text(seed, each(Layout.all)))
  max_gap = each(0, 2_00, 25_00)
  ids = List.filled_by(map.network.segments.size, id => Size(id))
  own = ids.filter(id => map.segment_names[id].starts_with("t"))
  index = LineIndex(ids.map(id => map.line(id)))
  found = Overpasses.around(map, Roads(map.network), index, own, max_gap)
  expected = model.overpasses(map, max_gap)
  for one in own {
    for other in ids.filter(id => not own.has(id)) {
      expect found.separate([one], [other]) == expected.has((one, other))
    }
  }
}
