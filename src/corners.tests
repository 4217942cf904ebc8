import random
import ./model_joins
import ./samples { Layout, no_repair, random_town, repair_lines, report_of }

// A close that can't be turned into. It and the high street each have a junction 3 m from the
// corner.
const banned_close = """
  junction west 0 0
  junction kerb 197 0
  junction corner 200 0
  junction east 400 0
  junction mouth 200 -3
  junction end 200 -150
  segment high-1 west kerb two-way
  segment high-2 kerb corner two-way
  segment high-3 corner east two-way
  segment close-1 corner mouth two-way
  segment close-2 mouth end two-way
  ban high-2 onto close-1 at corner
  ban high-3 onto close-1 at corner
  pickup clinic 200 -100 on close-2
  """

test "a pocket gets no join that only slips round a banned turn" {
  expect report_of(banned_close) == """
    Pocket 1: no entrance
      segments: close-1, close-2
      pickup point: clinic, on close-2 (no entrance)
      boundary at corner: inside close-1; outside high-2, high-3
      banned turn: high-2 onto close-1 at corner
      banned turn: high-3 onto close-1 at corner
      no single reversed direction or missing join mends it

    Checked 5 segments and 1 pickup point, and found 1 pocket and 0 detours.

    """
}

test "nor is that join a partial repair" {
  map = "{banned_close}\njunction yard 300 -150\nsegment drive end yard two-way"
    + "\njunction gate 100 -150\nsegment exit gate end one-way"
  expect repair_lines(map) == [no_repair]
}

test "a detour gets no join that only slips round a banned turn" {
  expect report_of("""
    junction west 0 0
    junction kerb 197 0
    junction corner 200 0
    junction east 1000 0
    junction south-east 1000 -300
    junction south 200 -300
    junction mouth 200 -3
    segment high-1 west kerb two-way
    segment high-2 kerb corner two-way
    segment high-3 corner east two-way
    segment ring-1 east south-east two-way
    segment ring-2 south-east south two-way
    segment side-1 corner mouth two-way
    segment side-2 mouth south two-way
    ban high-2 onto side-1 at corner
    pickup shop 150 0 on high-1
    pickup school 200 -50 on side-2
    """)
    == """
      Detour 1: shop to school
        71 m apart, but 2,200 m by road, and 100 m back
        route: high-1, high-2, high-3, ring-1, ring-2, side-2
        boundary: the short way takes the banned turn high-2 onto side-1 at corner
        no single reversed direction or missing join mends it

      Checked 7 segments and 2 pickup points, and found 0 pockets and 1 detour.

      """
}

test "there's no join if the way by road is at most 20 times the gap" {
  // It's exactly 100 m from the knee to the high street beside it.
  map = """
    junction west 0 0
    junction fork 200 0
    junction east 400 0
    junction knee 249.92 -4
    junction end 300 -100
    segment high-1 west fork two-way
    segment high-2 fork east two-way
    segment slip-1 fork knee two-way
    segment slip-2 knee end two-way
    ban high-1 onto slip-1 at fork
    ban high-2 onto slip-1 at fork
    """
  expect repair_lines(map) == [no_repair]
  expect repair_lines(map, max_gap: 4_99)
    == ["repair: join slip-1/slip-2 at knee to high-2 at (249.92, 0), 4 m away"]
}

test "from a dead end, that limit is twice the gap" {
  // It's exactly 10 m from the tip to the high street beside it.
  map = """
    junction west 0 0
    junction fork 100 0
    junction east 400 0
    junction tip 104.2 -4
    segment high-1 west fork two-way
    segment high-2 fork east two-way
    segment stub fork tip one-way
    """
  expect repair_lines(map) == [no_repair]
  expect repair_lines(map, max_gap: 4_99)
    == ["repair: join stub at tip to high-2 at (104.2, 0), 4 m away"]
}

test "a lay-by that stops short of its road is still joined" {
  expect repair_lines("""
    junction west 0 0
    junction fork 100 0
    junction east 400 0
    junction bay-start 104 -3
    junction bay-end 134 -3
    segment high-1 west fork two-way
    segment high-2 fork east two-way
    segment bay-1 fork bay-start one-way
    segment bay-2 bay-start bay-end one-way
    pickup rank 120 -3 on bay-2
    """)
    == ["repair: join bay-2 at bay-end to high-2 at (134, 0), 3 m away"]
}

test "a tiny stub isn't joined back to its own street" {
  expect repair_lines("""
    junction west 0 0
    junction corner 200 0
    junction east 400 0
    junction elbow 300 -100
    junction tip 299 -97
    segment high-1 west corner two-way
    segment high-2 corner east two-way
    segment close-1 corner elbow two-way
    segment close-2 elbow tip two-way
    ban close-2 onto close-2 at tip
    """)
    == [no_repair]
}

test "takes the same joins for corners as the model does" (seed: u64) {
  map = random_town(seed, each(Layout.all))
  roads = Roads(map.network)
  max_gap = each(0, 25, 1_00, 5_00)
  for join in model_joins.all_joins(map, 5_00) {
    expect cuts_corner(roads, :join(join), max_gap)
      == model_joins.is_closely_linked(map.network, join, max_gap)
  }
}

// Draws a straight road away from the junction `corner` at (0, 0), with junctions at uneven steps.
// Its first segment is `name` followed by 0, and its far end is the junction `name`.
fn road_from_corner(edit rng: random.Rng, name: Str, degrees: Int) -> Text {
  var stops = Set.of([100_00])
  for _ in 0..rng.below(6) {
    reach = rng.choice([3_00, 8_00, 30_00]) else panic("there are three")
    stops.add(50 + rng.below(reach))
  }

  angle = F64(degrees).to_radians()
  var text = "", previous: Text = "corner"
  for index, stop in stops.keys().sorted() {
    junction: Text = if stop == 100_00 { name } else { "{name}{index}" }
    metres = F64(stop) / 100.0
    text.add("junction {junction} {metres * angle.cos()} {metres * angle.sin()}\n")
    text.add("segment {name}{index} {previous} {junction} two-way\n")
    previous = junction
  }

  text
}

// This knows nothing of how a corner is measured.
test "no join gets round the banned turns at a corner, however it's drawn" (seed: u64) {
  var rng = random.new(seed)
  corner = "junction corner 0 0\nban east0 onto side0 at corner\nban west0 onto side0 at corner\n"
    + road_from_corner(edit rng, "east", 0)
    + road_from_corner(edit rng, "west", 180)
    + road_from_corner(edit rng, "side", 15 + rng.below(151))

  // The high street goes on, so that the side street is the pocket.
  pocket = corner + "junction far 2000 0\nsegment high east far two-way\n"
  expect repair_lines(pocket) == [no_repair]

  // With a long way round to its other end, it's a detour.
  detour =
    pocket + "segment ring far side two-way\npickup shop 0 0 on west0\npickup school 0 1 on side0"
  expect repair_lines(detour) == [no_repair]
}
