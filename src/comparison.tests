import ./edited_towns { random_edited_river, random_edited_town, river_limits }
import ./findings { Limits, survey }
import ./map_file { read_map }
import ./model
import ./model_comparison
import ./model_drives
import ./model_geometry
import ./routes { Drives }
import ./samples { Layout, hairpin, hairpin_with, usual_limits }

fn compared(map: StreetMap, earlier: StreetMap, limits: Limits = usual_limits) -> Comparison {
  compare(map, survey(map, limits), earlier, survey(earlier, limits), limits)
}

// The hairpin, with its crossing this many metres east, which makes the drive twice that plus 80.
fn hairpin_to(east: Str) -> StreetMap { read_map(hairpin.replace("1000", east)) }

fn both_ways(length: Int) -> Drives { Drives { there: length, back: length } }

test "a detour stands until it has grown by more than a tenth" {
  earlier = hairpin_to("960")
  expect compared(hairpin_to(each("900", "960", "1060")), earlier).standing_detours == [0]
  expect compared(hairpin_to("1060.01"), earlier).new_detours
    == [NewDetour { index: 0, allowed: both_ways(2200_00), earlier_longer_drive: 2000_00 }]
}

test "a drive that creeps over the limit is a new detour, however little it grew" {
  expect compared(hairpin_to("710.01"), hairpin_to("710")).new_detours
    == [NewDetour { index: 0, allowed: both_ways(1500_00), earlier_longer_drive: 1500_00 }]
}

test "a detour is new when its short drive is now the long one" {
  northbound = read_map("{hairpin}\nsegment bridge S N one-way")
  southbound = read_map("{hairpin}\nsegment bridge N S one-way")
  comparison = compared(northbound, southbound)
  expect comparison.gone_detours.is_empty()
  expect comparison.new_detours == [
    NewDetour {
      index: 0,
      allowed: Drives { there: 1500_00, back: 2288_00 },
      earlier_longer_drive: 2080_00,
      earlier_shorter_drive: 120_00,
    },
  ]
}

// The hairpin, with a one-way ford this many metres west, which makes that drive twice that
// plus 120.
fn hairpin_with_ford(west: Str, ends: Str = "SF NF") -> StreetMap {
  hairpin_with([
    """
      junction SF -{west} 0
      junction NF -{west} 100
      segment south-track S SF two-way
      segment north-track N NF two-way
      segment ford {ends} one-way
      """,
  ])
}

test "a detour stands when its longer drive is now the other way, if neither has grown much" {
  comparison = compared(hairpin_with_ford("900"), hairpin_with_ford("900", "NF SF"))
  expect comparison.standing_detours == [0] and comparison.gone_detours.is_empty()
}

test "a detour's shorter drive may grow to the limit, or by a tenth" {
  (was, most, too_far) = each(("10", "690", "690.01"), ("740", "820", "820.01"))
  earlier = hairpin_with_ford(was)
  expect compared(hairpin_with_ford(most), earlier).standing_detours == [0]
  expect compared(hairpin_with_ford(too_far), earlier).new_detours.size == 1
}

test "points that have come close together make a new detour, even by a shorter drive" {
  earlier = read_map(hairpin.replace("0 100\n", "0 200\n"))
  [new] = compared(read_map(hairpin), earlier).new_detours else panic("there's one")
  expect new.earlier_longer_drive == 2180_00
}

test "nothing is new or gone since the same map" (seed: u64) {
  layout = each(Layout.all)
  map = read_map(random_edited_town(seed, layout).0)
  comparison = compared(map, map, layout.limits)
  expect not comparison.has_new()
  expect comparison.gone_pockets.is_empty() and comparison.gone_detours.is_empty()
}

test "sorts the findings as the model does" (seed: u64) {
  layout = each(Layout.all)
  (text, earlier_text) = random_edited_town(seed, layout)
  (map, earlier, limits) = (read_map(text), read_map(earlier_text), layout.limits)
  comparison = compared(map, earlier, limits)
  for index, pocket in model.pockets(map.network) {
    is_new = model_comparison.is_new_pocket(map, earlier, pocket)
    expect comparison.standing_pockets.has(index) == not is_new
    if not is_new { continue }
    new = comparison.new_pockets.first_where(each => each.index == index) else panic("it's new")
    names =
      (new.segments.map(id => map.segment_names[id]), new.pickups.map(id => map.pickups[id].name))
    expect names == model_comparison.newly_trapped(map, earlier, pocket)
  }

  earlier_pairs = model_comparison.detours(earlier, limits)
  for index, pair in model_comparison.detours(map, limits) {
    is_standing = model_comparison.is_standing(earlier_pairs, pair, limits.max_drive)
    expect comparison.standing_detours.has(index) == is_standing
    if is_standing { continue }
    new = comparison.new_detours.first_where(each => each.index == index) else panic("it's new")
    expect new.earlier_longer_drive == model_comparison.earlier_longer_drive(earlier, pair)
    expect new.earlier_shorter_drive == model_comparison.earlier_shorter_drive(earlier_pairs, pair)
  }

  expect comparison.gone_pockets.map(pocket => pocket.segments)
    == model_comparison.gone_pockets(map, earlier)
  expect comparison.gone_detours.map(detour => (detour.from, detour.to))
    == model_comparison.gone_detours(map, earlier, limits).map(pair => (pair.from, pair.to))
}

// This knows nothing of what makes a detour standing.
test "if nothing is new, no long drive between nearby points has grown by over a tenth" (
  seed: u64,
) {
  (text, earlier_text) = random_edited_river(seed)
  (map, earlier, limits) = (read_map(text), read_map(earlier_text), river_limits)
  if compared(map, earlier, limits).has_new() { return }
  for from in map.pickups {
    for to in map.pickups {
      if model_geometry.distance(from.address, to.address) > limits.max_distance { continue }
      drive = model_drives.drive(map.network, from.place, to.place) else panic("a bridge stays")
      was = model_drives.drive(earlier.network, from.place, to.place) else panic("a bridge stays")
      expect drive <= limits.max_drive or 10 * drive <= 11 * was
    }
  }
}
