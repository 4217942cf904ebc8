// Whole reports on a map and an earlier one.
import ./edited_towns { random_edited_river, river_limits }
import ./findings { Limits }
import ./map_file { read_map }
import ./model_report { expected_review }
import ./review { review }
import ./samples { long_street, usual_limits }

// Returns the report, and whether anything is new.
fn reviewed(text: Str, earlier_text: Str, max_drive: Int = usual_limits.max_drive) -> (Text, Bool) {
  (map, earlier) = (read_map(text), read_map(earlier_text))
  result = review(map, earlier, Limits { ..usual_limits, max_drive })
  (describe(map, earlier, result), result.comparison.has_new())
}

// The long street, with a quay that faces it across the river.
const both_banks = """
  {long_street}
  junction quay-west 0 120
  junction quay-mid 200 120
  junction quay-east 1000 120
  segment quay-1 quay-west quay-mid two-way
  segment quay-2 quay-mid quay-east two-way
  segment new-bridge east quay-east two-way
  pickup ferry 20 0 on high-1
  pickup station 20 120 on quay-1
  """

test "a street that was drawn backward is restored whole, and an old stub only stands" {
  earlier = """
    {long_street}
    junction edge 400 90
    segment stub church edge one-way
    junction mill 200 -150
    junction yard-end 100 -150
    junction bend 300 -200
    junction forge 400 -150
    segment mill-1 market mill one-way
    segment yard mill yard-end two-way
    segment forge-1 mill bend one-way
    segment forge-2 bend forge one-way
    segment forge-3 forge church one-way
    pickup clinic 120 -150 on yard
    """
  map = earlier
    .replace("forge-1 mill bend", "forge-1 bend mill")
    .replace("forge-2 bend forge", "forge-2 forge bend")
    .replace("forge-3 forge church", "forge-3 church forge")
  report = """
    Standing pocket 1: stub

    Pocket 2: no exit
      segments: mill-1, yard, forge-1, forge-2, forge-3
      pickup point: clinic, on yard (no exit)
      boundary at market: inside mill-1; outside high-1, high-2
      boundary at church: inside forge-3; outside high-2, high-3
      repair: reverse mill-1, to run from mill to market
      newly trapped segments: mill-1, yard, forge-1, forge-2, forge-3
      newly trapped pickup points: clinic
      undo: restore forge-1, forge-2, forge-3

    Checked 9 segments and 1 pickup point, and found 2 pockets and 0 detours.
    Since the earlier map: 1 new, 1 standing, 0 gone.

    """
  expect reviewed(map, earlier) == (report, true)
}

test "each new ban that frees a pocket when it's lifted is named" {
  earlier = """
    {long_street}
    junction close-end 200 -150
    junction court-end 400 -150
    segment close market close-end two-way
    segment court church court-end two-way
    pickup school 200 -100 on close
    """
  bans = """
    ban high-2 onto close at market
    ban close onto high-1 at market
    ban high-1 onto close at market
    """
  map = "{earlier}\n{bans}".replace("court-end two-way", "court-end one-way")
  report = """
    Pocket 1: no entrance
      segments: close
      pickup point: school, on close (no entrance)
      boundary at market: inside close; outside high-1, high-2
      banned turn: high-2 onto close at market
      banned turn: close onto high-1 at market
      banned turn: high-1 onto close at market
      no single reversed direction or missing join mends it
      newly trapped segments: close
      newly trapped pickup points: school
      undo: lift the ban high-2 onto close at market
      undo: lift the ban high-1 onto close at market

    Pocket 2: no exit
      segments: court
      boundary at church: inside court; outside high-2, high-3
      no single reversed direction or missing join mends it
      newly trapped segments: court
      undo: restore court

    Checked 5 segments and 1 pickup point, and found 2 pockets and 0 detours.
    Since the earlier map: 2 new, 0 standing, 0 gone.

    """
  expect reviewed(map, earlier) == (report, true)
}

test "standing and gone findings get a line each, and nothing is new" {
  earlier = """
    {both_banks}
    junction edge 400 60
    segment stub church edge one-way
    junction orchard-top 400 -1.5
    junction orchard-end 400 -200
    segment orchard orchard-top orchard-end two-way
    pickup kiosk 100 120 on quay-1
    """
  map = earlier
    .replace("junction orchard-top 400 -1.5\n", "")
    .replace("segment orchard orchard-top", "segment orchard church")
    .replace("kiosk 100 120", "kiosk 180 120")
  report = """
    Standing pocket 1: stub
    Standing detour 1: ferry to station
    Gone pocket: orchard
    Gone detour: ferry to kiosk

    Checked 8 segments and 3 pickup points, and found 1 pocket and 1 detour.
    Since the earlier map: 0 new, 2 standing, 2 gone.

    """
  expect reviewed(map, earlier) == (report, false)

  // If the kiosk is removed and not just moved, it's lost, and its detour isn't gone.
  without_kiosk = """
    Standing pocket 1: stub
    Standing detour 1: ferry to station
    Gone pocket: orchard

    Lost pickup point: kiosk is missing

    Checked 8 segments and 2 pickup points, and found 1 pocket and 1 detour.
    Since the earlier map: 1 new, 2 standing, 1 gone.

    """
  expect reviewed(map.replace("pickup kiosk", "# "), earlier) == (without_kiosk, true)
}

test "a deleted bridge is restored with its ramp, but not one whose bans would come back" {
  earlier = """
    {both_banks}
    junction crown 0 60
    segment ramp west crown two-way
    segment old-bridge crown quay-west two-way level 1
    segment toll-bridge market quay-mid two-way level 1
    ban high-1 onto toll-bridge at market
    ban high-2 onto toll-bridge at market
    """
  map = both_banks
  report = """
    Detour 1: ferry to station
      120 m apart, but 2,080 m by road, and 2,080 m back
      route: high-1, high-2, high-3, new-bridge, quay-2, quay-1
      boundary: no short road links high-1 to quay-1
      no single reversed direction or missing join mends it
      longer drive before: 160 m
      undo: restore ramp, old-bridge

    Checked 6 segments and 2 pickup points, and found 0 pockets and 1 detour.
    Since the earlier map: 1 new, 0 standing, 0 gone.

    """
  expect reviewed(map, earlier) == (report, true)
}

test "a pocket is new if it has grown, or a pickup point has moved into it" {
  earlier = """
    {long_street}
    junction lane-mid 200 -100
    junction lane-end 200 -200
    junction edge 400 90
    segment lane-1 market lane-mid two-way
    segment lane-2 lane-mid lane-end one-way
    segment stub church edge one-way
    junction mews-end 100 -100
    segment mews lane-mid mews-end two-way
    pickup depot 200 -150 on lane-2
    pickup hotel 410 0 on high-3
    """
  map = earlier
    .replace("lane-1 market lane-mid two-way", "lane-1 market lane-mid one-way")
    .replace("hotel 410 0 on high-3", "hotel 400 20 on stub")
  report = """
    Pocket 1: no exit
      segments: lane-1, lane-2, mews
      pickup point: depot, on lane-2 (no exit)
      boundary at market: inside lane-1; outside high-1, high-2
      no single reversed direction or missing join mends it
      newly trapped segments: lane-1, mews
      undo: restore lane-1

    Pocket 2: no exit
      segments: stub
      pickup point: hotel, on stub (no exit)
      boundary at church: inside stub; outside high-2, high-3
      no single reversed direction or missing join mends it
      newly trapped pickup points: hotel
      no single undo mends it

    Checked 7 segments and 2 pickup points, and found 2 pockets and 0 detours.
    Since the earlier map: 2 new, 0 standing, 0 gone.

    """
  expect reviewed(map, earlier) == (report, true)
}

test "a detour is new once it has grown by over a tenth, and moved junctions aren't undone" {
  earlier = """
    junction south-west 0 0
    junction south-east 1000 0
    junction north-west 0 100
    junction north-east 1000 100
    segment south south-west south-east two-way
    segment north north-west north-east two-way
    segment bridge south-east north-east two-way
    pickup ferry 50 0 on south
    pickup station 50 100 on north
    pickup mill 300 0 on south
    pickup church 300 100 on north
    """
  map = earlier.replace("1000", "1100")
  report = """
    Standing detour 1: ferry to station

    Detour 2: mill to church
      100 m apart, but 1,700 m by road, and 1,700 m back
      route: south, bridge, north
      boundary: no short road links south to north
      no single reversed direction or missing join mends it
      longer drive before: 1,500 m
      no single undo mends it

    Checked 3 segments and 4 pickup points, and found 0 pockets and 2 detours.
    Since the earlier map: 1 new, 1 standing, 0 gone.

    """
  expect reviewed(map, earlier, max_drive: 1200_00) == (report, true)
}

test "an undo can bring back the main network" {
  earlier = both_banks
  map = earlier.replace("quay-west quay-mid two-way", "quay-mid quay-west one-way")
  report = """
    Pocket 1: no entrance or exit
      segments: high-1, high-2, high-3, quay-1, quay-2, new-bridge
      pickup point: ferry, on high-1 (no entrance or exit)
      pickup point: station, on quay-1 (no entrance or exit)
      boundary: none, as it meets the main network nowhere
      no single reversed direction or missing join mends it
      newly trapped segments: high-1, high-2, high-3, quay-1, quay-2, new-bridge
      newly trapped pickup points: ferry, station
      undo: restore quay-1

    Checked 6 segments and 2 pickup points, and found 1 pocket and 0 detours.
    The map has no main network, as no car can drive in a circuit on it.
    Since the earlier map: 1 new, 0 standing, 0 gone.

    """
  expect reviewed(map, earlier) == (report, true)
}

test "gives the model's whole report on a river whose bridges have changed" (seed: u64) {
  (text, earlier_text) = random_edited_river(seed)
  (map, earlier) = (read_map(text), read_map(earlier_text))
  result = review(map, earlier, river_limits)
  expect describe(map, earlier, result)
    == expected_review(text, earlier_text, river_limits, result.found.detours)
}
