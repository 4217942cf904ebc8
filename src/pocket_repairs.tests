import ./changes { reversals }
import ./findings { check }
import ./map_file { read_map }
import ./model
import ./samples { high_street_with, random_town }
import ./street_map { StreetMap }

fn repairs_in(map: StreetMap) -> List<List<(Change, Int)>> {
  check(map).pocket_repairs.map(repairs => repairs.map(each => (each.change, each.freed_count)))
}

test "either of two one-way streets that meet head on can be reversed" {
  map = high_street_with(["segment bd B D one-way", "segment cd C D one-way"])
  expect repairs_in(map) == [[(Change.reverse(4), 2), (Change.reverse(5), 2)]]
}

test "a reversal isn't suggested if it would need a banned turn" {
  map = high_street_with([
    "segment bd B D one-way",
    "segment cd C D one-way",
    "ban cd onto bd at D",
  ])
  expect repairs_in(map) == [[(Change.reverse(5), 2)]]
}

test "a reversal isn't suggested if it would trap another street" {
  // Reversing dc would give db a way in, but leave bd with no way out.
  map = high_street_with([
    "segment bd B D one-way",
    "segment dc D C one-way",
    "segment db D B one-way",
    "ban bd onto db at D",
  ])
  expect repairs_in(map) == [[(Change.reverse(6), 1)]]
  expect model.verdicts(model.changed(map.network, :reverse(5)))[4..] == ["no exit", "fine", "fine"]
}

test "a repair can make a map's first circuit" {
  map = read_map("""
    junction A 0 0
    junction B 9 0
    junction C 0 9
    segment ab A B one-way
    segment bc B C one-way
    segment ac A C one-way
    """)
  expect repairs_in(map) == [[(Change.reverse(2), 3)]]
}

test "finds all that the model does by trying every change" (seed: u64) {
  map = random_town(seed)
  expect repairs_in(map) == model.pocket_repairs(map.network, reversals(map.network))
}
