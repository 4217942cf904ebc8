import ./edited_towns { lines_of, random_edited_town, text_of }
import ./map_file { read_map }
import ./model_undos
import ./samples { Layout, short_street_with }

// Returns the names of the segments of each street that could be restored.
fn streets(lines: [Str], earlier_lines: [Str]) -> List<Text> {
  (map, earlier) = (short_street_with(lines), short_street_with(earlier_lines))
  History(map, earlier)
    .changed_streets()
    .map(street => street.map(id => earlier.segment_names[id]).join(" "))
}

test "a segment is altered if it's missing, or has other junctions or directions" {
  now = each("", "segment s B E one-way", "segment s D B one-way", "segment s B D two-way")
  expect streets([now], ["segment s B D one-way"]) == ["s"]
}

test "it isn't altered by its level, or by the order of a two-way segment's ends" {
  now = each("segment s D B two-way", "segment s B D two-way level 1")
  expect streets([now], ["segment s B D two-way"]).is_empty()
}

test "altered segments are one street, except where a third one met them" {
  bend: List<Str> = ["segment de D E two-way", "segment ef E F two-way", "segment bd B D two-way"]
  expect streets([], bend) == ["de ef bd"]
  fork: List<Str> = ["segment ce C E two-way"]
  expect streets(fork, bend + fork) == ["de bd", "ef"]
}

test "a pickup point on a restored segment stands nearest to where the map puts it" {
  earlier = short_street_with(["segment s B D two-way"])
  map = short_street_with(["segment s B E two-way", "pickup school 100 80 on s"])
  expect History(map, earlier).undone(:restore([4])).pickups[0].place.offset == 80_00
}

test "each undo gives the map that editing its text would" (seed: u64) {
  (text, earlier_text) = random_edited_town(seed, each(Layout.all))
  (map, earlier) = (read_map(text), read_map(earlier_text))
  history = History(map, earlier)
  expected = model_undos.all_undone(lines_of(text), lines_of(earlier_text))
  expect history.undos().map(undo => history.undone(undo))
    == expected.map(undone => read_map(text_of(undone.lines)))
}
