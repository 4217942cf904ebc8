import random
import ./map_file { read_map }
import ./model_joins { touches }
import ./network { Segment }
import ./samples { Layout, short_street_with, random_town }

fn joins_in(map: StreetMap, max_gap: Int) -> Joins {
  find_joins(JoinRules(map, Roads(map.network), max_gap))
}

// Lists the joins of up to 5 m when a street runs from E to a junction X at the given position. Any
// fallbacks come after the word "else".
fn joins_with_end_at(position: Str, more: [Str] = []) -> Text {
  lines: List<Str> = ["segment ex E X two-way"]
  junction = "junction X {position}"
  map = short_street_with(lines + more + [junction[..]])
  joins = joins_in(map, 5_00)
  preferred = join_list(map, joins.preferred)
  if joins.fallbacks.is_empty() {
    preferred
  } else {
    "{preferred} else {join_list(map, joins.fallbacks)}"
  }
}

fn Joins.both(self) -> List<Join> { @preferred + @fallbacks }

fn join_list(map: StreetMap, joins: [Join]) -> Text {
  joins
    .map(join => "{spot_name(map, join.first)} {spot_name(map, join.second)} {join.gap}")
    .join(", ")
}

fn spot_name(map: StreetMap, spot: Spot) -> Text {
  match spot {
    :junction(id) => map.junctions[id].name
    :along(place) => "{map.segment_names[place.segment]}+{place.offset}"
  }
}

test "a street that ends near a junction is joined to that junction first" {
  expect joins_with_end_at("200 0") == "C X 0"
  expect joins_with_end_at("203 4") == "C X 500 else X cg+300 400"
  expect joins_with_end_at("200 -3") == "C X 300 else C ex+10000 0"
  expect joins_with_end_at("200 5.01") == ""
}

test "a street that stops short of another, or overshoots it, is joined at its end" {
  expect joins_with_end_at("150 5") == "X bc+5000 500"
  expect joins_with_end_at("150 0") == "X bc+5000 0"
  expect joins_with_end_at("150 -2") == "X bc+5000 200 else bc+5098 ex+11136 0"
  expect joins_with_end_at("150 5.01") == ""
}

test "a street that touches a slanting one is joined to it even with no gap allowed" {
  step = each(1..10)
  map = short_street_with([
    "junction Y 110 -70",
    "segment slant A Y two-way",
    "junction X {11 * step} {-7 * step}",
    "junction Z 0 -200",
    "segment xz X Z two-way",
  ])
  expect joins_in(map, 0).both().map(join => join.gap) == [0]
}

test "streets that cross are joined where they cross" {
  expect joins_with_end_at("50 -100") == "bc+2500 ex+12500 0"
}

test "nothing is joined to a road on another level, or to where the level changes" {
  expect joins_with_end_at("100 2", ["segment ramp B D two-way level 1"]) == ""
  expect joins_with_end_at("150 2", ["segment ramp X D two-way level -1"]) == ""
  expect joins_with_end_at("0 100", ["segment bridge D Y two-way level 1", "junction Y 50 -50"])
    == ""
  expect joins_with_end_at("0 100", ["segment ford D Y two-way", "junction Y 50 -100"]) != ""
}

test "streets on one level are joined even if they meet just short of a bridge" {
  bridge: List<Str> = ["segment bridge B D two-way level 1"]
  expect joins_with_end_at("103 0", bridge) == "X bc+300 0"
  expect joins_with_end_at("6 -100", bridge) == "bc+300 ex+13932 0"
  expect joins_with_end_at("150 -2", ["segment ramp X Y two-way level -1", "junction Y 150 -90"])
    == "bc+5098 ex+11136 0"
}

// Lists the joins when the short street goes on from H over a 6 m bridge, to a junction I.
fn joins_by_bridge(lines: [Str]) -> Text {
  bridge: List<Str> = [
    "junction foot 406 0",
    "junction P 407.5 0",
    "junction I 600 0",
    "segment bridge H foot two-way level 1",
    "segment ramp foot P two-way",
    "segment far P I two-way",
  ]
  joins_with_end_at("200 50", bridge + lines)
}

test "a road that passes under a bridge isn't joined to the bridge's approach" {
  // It crosses at a slant, and has a junction 3.5 m from the approach.
  expect joins_by_bridge([
    "junction S 284 -70",
    "junction K 398 -3.5",
    "junction N 524 70",
    "segment sk S K two-way",
    "segment kn K N two-way",
  ]) == ""

  // It crosses at a right angle, and the approach has a junction 4.5 m from it.
  expect joins_by_bridge(["junction S 403 -70", "junction N 403 70", "segment sn S N two-way"])
    == ""
}

test "a road that passes under a bridge is still joined where it comes back to the high street" {
  expect joins_by_bridge([
    "junction S 403 -70",
    "junction N 403 70",
    "junction Y 350 2",
    "segment sn S N two-way",
    "segment ny N Y two-way",
  ]) == "Y gh+5000 200"
}

test "junctions that are already linked, or have no roads, aren't joined" {
  expect joins_with_end_at("200 3", ["segment xc X C one-way"]) == ""
  expect joins_with_end_at("200 50", ["junction spare 150 1"]) == ""
}

test "finds the same joins as the model, in the same places" (seed: u64) {
  map = random_town(seed, each(Layout.all))
  max_gap = each(0, 1_00, 5_00)
  preferred = model_joins.preferred_joins(map, max_gap)
  fallbacks = model_joins.all_joins(map, max_gap).filter(join => not preferred.has(join))
  expect joins_in(map, max_gap) == Joins { preferred, fallbacks }
}

// The model follows the rules for listing a gap once, and would share a hole in them. The tests
// below know none of those rules, and measure with floats.
data Vector { x: F64, y: F64 }

fn Vector.distance_to(self, other: Vector) -> F64 { (@x - other.x).hypot(@y - other.y) }

fn junction_vector(map: StreetMap, id: JunctionId) -> Vector {
  Vector { x: F64(map.junctions[id].position.x), y: F64(map.junctions[id].position.y) }
}

fn part_way(map: StreetMap, segment: Segment, fraction: F64) -> Vector {
  (start, end) = (junction_vector(map, segment.from), junction_vector(map, segment.to))
  Vector { x: start.x + fraction * (end.x - start.x), y: start.y + fraction * (end.y - start.y) }
}

fn spot_vector(map: StreetMap, spot: Spot) -> Vector {
  match spot {
    :junction(id) => junction_vector(map, id)
    :along(place) => {
      segment = map.network.segments[place.segment]
      part_way(map, segment, F64(place.offset) / F64(segment.length))
    }
  }
}

// The least that `measure` gives between 0 and 1. It has to fall and then rise, as a distance does.
fn least(measure: fn(F64) -> F64) -> F64 {
  var low = 0.0, high = 1.0
  for _ in 0..32 {
    third = (high - low) / 3.0
    if measure(low + third) < measure(high - third) { high -= third } else { low += third }
  }

  measure(low)
}

fn space_between(map: StreetMap, one: Segment, other: Segment) -> F64 {
  least(along_one => {
    point = part_way(map, one, along_one)
    least(along_other => part_way(map, other, along_other).distance_to(point))
  })
}

test "a join is as long as it says, and never over the limit" (seed: u64) {
  map = random_town(seed, each(Layout.all))
  for join in joins_in(map, 5_00).both() {
    length = spot_vector(map, join.first).distance_to(spot_vector(map, join.second))
    expect 0 <= join.gap <= 5_00 and (length - F64(join.gap)).abs() < 3.0
  }
}

test "two roads on one level that come close are joined, or have a reason not to be" (seed: u64) {
  map = random_town(seed, each(Layout.all))
  network = map.network
  joins = joins_in(map, 2_00).preferred
  passing = model_joins.overpasses(map, 2_00)
  for id, one in network.segments {
    for other_id, other in network.segments[..id] {
      is_joined = joins.any(join => {
        [id, other_id].all(own => [join.first, join.second].any(at => touches(network, at, own)))
      })

      is_linked = network.segments.any(link => {
        [one, other].all(own => own.ends_at(link.from) or own.ends_at(link.to))
      })

      if is_joined or is_linked or one.level != other.level { continue }
      if passing.has((id, other_id)) { continue }

      // All that's left is that they're far apart, or closest where the level changes.
      space = space_between(map, one, other)
      expect space > 200.0 or [(one, other), (other, one)].any(((own, facing)) => {
        [own.from, own.to].any(end => {
          point = junction_vector(map, end)
          model_joins.level_at(network, end) is none
            and least(along => part_way(map, facing, along).distance_to(point)) < space + 1.0
        })
      })
    }
  }
}

// Draws a straight road through (0, 0), with junctions at uneven steps, and sometimes one at (0,
// 0). Its names begin with `name`. A stretch of it that includes (0, 0) is on `level`, and the rest
// on 0.
fn road_through_centre(edit rng: random.Rng, name: Str, step: (Int, Int), level: Int) -> Text {
  var stops = Set.of([-500, 500])
  for _ in 0..rng.below(12) {
    reach = rng.choice([3, 30, 300]) else panic("there are three")
    stops.add(rng.below(2 * reach + 1) - reach)
  }

  (first, last) = (-rng.below(30), rng.below(30))
  ordered = stops.keys().sorted()
  var text = ""
  for index, stop in ordered {
    (x, y) = (F64(stop * step.0) / 100.0, F64(stop * step.1) / 100.0)
    text.add("junction {name}{index} {x} {y}\n")
    next = ordered.get(index + 1) else break
    own_level = if stop <= last and next >= first { level } else { 0 }
    text.add("segment {name}{index} {name}{index} {name}{index + 1} two-way level {own_level}\n")
  }

  text
}

test "roads that cross are joined only if they cross on one level, however drawn" (seed: u64) {
  var rng = random.new(seed)
  (level, other_level) = each((0, 0), (1, 0), (0, -1), (1, -1), (2, 1))
  (east, north) = (1 + rng.below(30), 1 + rng.below(30))
  map = read_map(
    road_through_centre(edit rng, "a", (east, north), level)
      + road_through_centre(edit rng, "b", (east - 1 - rng.below(60), north), other_level)
  )

  roads = Roads(map.network)
  is_joined = joins_in(map, each(0, 5_00, 20_00)).both().any(join => {
    ids = segments_on(roads, join.first) + segments_on(roads, join.second)
    ["a", "b"].all(road => ids.any(id => map.segment_names[id].starts_with(road)))
  })

  expect is_joined == (level == other_level)
}
