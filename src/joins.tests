import ./samples { high_street_with }

// Lists the joins of up to 5 m when a street runs from E to a junction X at the given position.
fn joins_with_end_at(position: Str, more: [Str] = []) -> Text {
  lines: List<Str> = ["segment ex E X two-way"]
  junction = "junction X {position}"
  map = high_street_with(lines + more + [junction[..]])
  find_joins(map, Roads(map.network), 5_00)
    .map(join => "{spot_name(map, join.first)} {spot_name(map, join.second)} {join.gap}")
    .join(", ")
}

fn spot_name(map: StreetMap, spot: Spot) -> Text {
  match spot {
    :junction(id) => map.junctions[id].name
    :along(place) => "{map.segment_names[place.segment]}+{place.offset}"
  }
}

test "a street that ends near a junction is joined to that junction, once" {
  expect joins_with_end_at("200 0") == "C X 0"
  expect joins_with_end_at("203 4") == "C X 500"
  expect joins_with_end_at("200 -3") == "C X 300"
  expect joins_with_end_at("200 5.01") == ""
}

test "a street that stops short of another, or overshoots it, is joined at its end" {
  expect joins_with_end_at("150 5") == "X bc+5000 500"
  expect joins_with_end_at("150 0") == "X bc+5000 0"
  expect joins_with_end_at("150 -2") == "X bc+5000 200"
  expect joins_with_end_at("150 5.01") == ""
}

test "a street that touches a slanting one is joined to it even with no gap allowed" {
  step = each(1..10)
  map = high_street_with([
    "junction Y 110 -70",
    "segment slant A Y two-way",
    "junction X {11 * step} {-7 * step}",
    "junction Z 0 -200",
    "segment xz X Z two-way",
  ])
  expect find_joins(map, Roads(map.network), 0).map(join => join.gap) == [0]
}

test "streets that cross are joined where they cross" {
  expect joins_with_end_at("50 -100") == "bc+2500 ex+12500 0"
}

test "nothing is joined to a road on another level, or to where the level changes" {
  expect joins_with_end_at("100 2", ["segment ramp B D two-way level 1"]) == ""
  expect joins_with_end_at("150 2", ["segment ramp X D two-way level -1"]) == ""
  expect joins_with_end_at("0 100", ["segment bridge D Y two-way level 1", "junction Y 50 -50"])
    == ""
  expect joins_with_end_at("0 100", ["segment ford D Y two-way", "junction Y 50 -100"]) != ""
}

test "streets on one level are joined even if they meet just short of a bridge" {
  bridge: List<Str> = ["segment bridge B D two-way level 1"]
  expect joins_with_end_at("103 0", bridge) == "X bc+300 0"
  expect joins_with_end_at("6 -100", bridge) == "bc+300 ex+13932 0"
  expect joins_with_end_at("150 -2", ["segment ramp X Y two-way level -1", "junction Y 150 -90"])
    == "bc+5098 ex+11136 0"
}

test "junctions that are already linked, or have no roads, aren't joined" {
  expect joins_with_end_at("200 3", ["segment xc X C one-way"]) == ""
  expect joins_with_end_at("200 50", ["junction spare 150 1"]) == ""
}
