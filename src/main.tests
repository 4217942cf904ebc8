// These tests run the real main on a simulated machine.
import server/scenarios { CommandResult, run_command, write_file }
import ./edited_towns { random_edited_town }
import ./model_report { expected_report, expected_review, metres }
import ./samples { Layout, hairpin, lone_road, long_street, no_repair, random_town_text }

const lane = """
  junction A 0 0
  junction B 100 0
  segment high A B two-way
  pickup school 40 0 on high
  """

const riverside: [u8] = embed "../examples/riverside.map"
const riverside_report: [u8] = embed "../examples/riverside.txt"
const edited: [u8] = embed "../examples/riverside-edited.map"
const edited_report: [u8] = embed "../examples/riverside-edited.txt"

fn with_tool(scene: fn()) {
  scenarios.run(main, autostart: false, files: [("lane.map", lane), ("bad.map", "\nroad")], scene)
}

fn options_for(limits: findings.Limits) -> Text {
  (gap, near) = (metres(limits.max_gap), metres(limits.max_distance))
  (reach, detour) = (metres(limits.max_reach), metres(limits.max_drive))
  "--gap {gap} --reach {reach} --near {near} --detour {detour}"
}

test "reads a map from a file or from standard input" with scenarios {
  clean = CommandResult {
    stdout: "Checked 1 segment and 1 pickup point, and found 0 pockets and 0 detours.\n",
  }

  with_tool(() => {
    expect run_command("lane.map") == clean
    expect run_command("-", input: lane) == clean
  })
}

test "a map that can't be read exits with 2, and says where" with scenarios {
  with_tool(() => {
    expect run_command("x")
      == CommandResult { exit_code: 2, stderr: "trapfinder: \"x\": no such file or folder\n" }
    expect run_command("bad.map") == CommandResult {
      exit_code: 2,
      stderr: "trapfinder: bad.map:2: expected junction, segment, ban or pickup, but found road\n",
    }

    expect run_command("-", input: "")
      == CommandResult { exit_code: 2, stderr: "trapfinder: -: the map has no segments\n" }
    expect run_command("").exit_code == 2
  })
}

test "a map with a finding exits with 1" with scenarios {
  with_tool(() => {
    result = run_command("-", input: lane.replace("two-way", "one-way"))
    expect result.exit_code == 1 and result.stderr == ""
    expect result.stdout.starts_with("Pocket 1: no entrance or exit\n")
  })
}

test "--gap says how far apart roads may be and still almost join" with scenarios {
  input = "{lane}\njunction C 50 7.5\njunction D 50 90\nsegment side C D two-way"
  repair = "repair: join side at C to high at (50, 0), 7.5 m away"
  with_tool(() => {
    expect not run_command("--reach 0 -", input: input).stdout.contains(repair)
    expect run_command("--gap 7.5 --reach 0 -", input: input).stdout.contains(repair)
    expect run_command("--gap -1 lane.map").exit_code == 2
  })
}

const orchard_close = """
  junction orchard-top 600 -8
  junction orchard-end 600 -200
  segment orchard orchard-top orchard-end two-way
  pickup care-home 600 -180 on orchard
  """

const orchard_join = "repair: join orchard at orchard-top to high-3 at (600, 0), 8 m away"

test "a road that stops 8 m short gets a join, unless --reach is less" with scenarios {
  (options, line) = each(
    ("", orchard_join),
    ("--reach 8", orchard_join),
    ("--reach 20000000", orchard_join),
    ("--reach 7.99", no_repair),
    ("--reach 0", no_repair),
  )
  stdout = """
    Pocket 1: no entrance or exit
      segments: orchard
      pickup point: care-home, on orchard (no entrance or exit)
      boundary: none, as it meets the main network nowhere
      {line}

    Checked 4 segments and 1 pickup point, and found 1 pocket and 0 detours.

    """
  with_tool(() => {
    expect run_command("- {options}", input: "{long_street}\n{orchard_close}")
      == CommandResult { exit_code: 1, stdout }
  })
}

test "--reach is 25 m by default, and a join of just that length counts" with scenarios {
  input = "{long_street}\n"
    + lone_road("orchard", "600 -25", "600 -200")
    + lone_road("yard", "800 25.01", "800 150")
    + lone_road("farm", "300 -60", "300 -300")
    + lone_road("quarry", "100 60.5", "100 300")
  orchard = "repair: join orchard at orchard-top to high-3 at (600, 0), 25 m away"
  yard = "repair: join yard at yard-top to high-3 at (800, 0), 25.01 m away"
  farm = "repair: join farm at farm-top to high-2 at (300, 0), 60 m away"
  (options, expected) = each(
    ("", [orchard, no_repair, no_repair, no_repair]),
    ("--reach 60", [orchard, yard, farm, no_repair]),
  )
  with_tool(() => {
    stdout = run_command("- {options}", input: input).stdout
    expect stdout.lines().map(line => line.trim()).filter(line => line.contains("join")) == expected
  })
}

test "--reach is refused unless it's a distance" with scenarios {
  value = each("far", "-1", "20000000.01")
  with_tool(() => {
    result = run_command("lane.map --reach {value}")
    expect result.exit_code == 2 and result.stdout == "" and result.stderr.contains("--reach")
  })
}

test "with --before, a new pocket gets a join from further away" with scenarios {
  earlier = "{long_street}\n{lone_road("yard", "800 10", "800 150")}"
  stdout = """
    Standing pocket 1: yard

    Pocket 2: no entrance or exit
      segments: orchard
      pickup point: care-home, on orchard (no entrance or exit)
      boundary: none, as it meets the main network nowhere
      {orchard_join}
      newly trapped segments: orchard
      newly trapped pickup points: care-home
      no single undo mends it

    Checked 5 segments and 1 pickup point, and found 2 pockets and 0 detours.
    Since the earlier map: 1 new, 1 standing, 0 gone.

    """
  with_tool(() => {
    write_file("old.map", earlier)
    expect run_command("- --before old.map", input: earlier + orchard_close)
      == CommandResult { exit_code: 1, stdout }
  })
}

test "--near and --detour say what counts as a detour" with scenarios {
  with_tool(() => {
    expect run_command("-", input: hairpin).exit_code == 1
    expect run_command("--near 100 --detour 2079.99 -", input: hairpin).exit_code == 1
    expect run_command("--near 99.99 -", input: hairpin).exit_code == 0
    expect run_command("--detour 2080 -", input: hairpin).exit_code == 0
  })
}

test "the example in README.md" with scenarios {
  with_tool(() => {
    result = run_command("-", input: riverside.utf8_lossy())
    expect result == CommandResult { exit_code: 1, stdout: riverside_report.utf8_lossy() }
  })
}

test "the example of --before in README.md" with scenarios {
  with_tool(() => {
    write_file("riverside.map", riverside)
    result = run_command("- --before riverside.map", input: edited.utf8_lossy())
    expect result == CommandResult { exit_code: 1, stdout: edited_report.utf8_lossy() }
  })
}

// Checks a map against an earlier one.
fn expect_since(earlier: [u8], input: Str, exit_code: u8, stdout: Str) {
  with_tool(() => {
    write_file("earlier.map", earlier)
    expect run_command("- --before earlier.map", input: input)
      == CommandResult { exit_code, stdout }
  })
}

const standing_pockets = """
  Standing pocket 1: mill-1, mill-2, mill-3
  Standing pocket 2: orchard
  Standing pocket 3: flyover
  """

test "an edit that ruins a detour's short direction makes it new" with scenarios {
  input = riverside.utf8_lossy().replace("segment old-bridge", "# ")
  expect_since(riverside, input, 1, """
    {standing_pockets}

    Detour 1: ferry to station
      120 m apart, but 2,080 m by road, and 2,080 m back
      route: high-1, high-2, high-3, new-bridge, quay
      boundary: no short road links high-1 to quay
      no single reversed direction or missing join mends it
      longer drive before: 2,080 m
      shorter drive before: 160 m
      undo: restore old-bridge-1
      undo: restore old-bridge-2

    Checked 10 segments and 4 pickup points, and found 3 pockets and 1 detour.
    Since the earlier map: 1 new, 3 standing, 0 gone.

    """)
}

test "a map that's cut short has lost its pickup points" with scenarios {
  input = riverside.utf8_lossy().cut_text("# Mill Lane").0
  expect_since(riverside, input, 1, """
    Gone pocket: mill-1, mill-2, mill-3
    Gone pocket: orchard
    Gone pocket: flyover

    Lost pickup point: clinic is missing
    Lost pickup point: care-home is missing
    Lost pickup point: station is missing

    Checked 3 segments and 1 pickup point, and found 0 pockets and 0 detours.
    Since the earlier map: 3 new, 0 standing, 3 gone.

    """)
}

test "a pickup point that's left on the wrong half of a split segment is lost" with scenarios {
  halves = "junction mid 150 0\nsegment high-0 west mid two-way\nsegment high-1 mid"
  input = riverside.utf8_lossy().replace("segment high-1 west", halves)
  expect_since(riverside, input, 1, """
    {standing_pockets}

    Lost pickup point: ferry is 130 m from high-1

    Checked 13 segments and 4 pickup points, and found 3 pockets and 0 detours.
    Since the earlier map: 1 new, 3 standing, 0 gone.

    """)
}

test "a point that's 25 m further off, an added one and a longer short drive pass" with scenarios {
  input = riverside.utf8_lossy()
    .replace("clinic 300 -150", "clinic 300 -175")
    .replace("old-bridge-1 west quay-west", "old-bridge-1 west pier")
    .replace("old-bridge-2 west quay-west", "old-bridge-2 pier quay-west")
  expect_since(riverside, "{input}junction pier -175 60\npickup school 500 90 on high-3", 0, """
    {standing_pockets}
    Standing detour 1: station to ferry

    Checked 12 segments and 5 pickup points, and found 3 pockets and 1 detour.
    Since the earlier map: 0 new, 4 standing, 0 gone.

    """)
}

test "a name may be used above its own line, in a file with CR LF and comments" with scenarios {
  pickups = """
    # Names may be used above their own lines.
    pickup ferry 20 0 on high-1  # by the slipway
    pickup inn 120 4 on high-1
    """
  input = (pickups.lines() + long_street.lines().reversed()).join("\r\n") + "\r\n"
  stdout = "Checked 3 segments and 2 pickup points, and found 0 pockets and 0 detours.\n"
  with_tool(() => {
    expect run_command("-", input: input) == CommandResult { stdout }
  })
}

test "a map whose coordinates are degrees is refused" with scenarios {
  input = "junction west -0.14 51.50\njunction east -0.12 51.52\nsegment mall west east two-way\n"
  with_tool(() => {
    result = run_command("-", input: input)
    expect result.exit_code == 2 and result.stdout == "" and result.stderr.contains("degrees")
  })
}

test "a pocket with two mistakes gets a partial repair, by a reversal or a far join"
    with scenarios {
  input = """
    {long_street}
    junction mill 200 -150
    junction forge 400 -150
    junction tip 400 -250
    segment mill-1 market mill one-way
    segment mill-2 forge mill one-way
    segment mill-3 forge church one-way
    segment tip-road forge tip one-way
    junction crescent-a 500 -8
    junction crescent-b 550 -80
    junction crescent-c 600 -12
    junction yard 550 -200
    segment crescent-1 crescent-a crescent-b two-way
    segment crescent-2 crescent-b crescent-c two-way
    segment drive crescent-b yard one-way
    """
  stdout = """
    Pocket 1: no way through
      segments: mill-1, mill-2, mill-3, tip-road
      boundary at market: inside mill-1; outside high-1, high-2
      boundary at church: inside mill-3; outside high-2, high-3
      partial repair: reverse mill-2, to run from mill to forge (frees 3 of 4 segments)

    Pocket 2: no entrance or exit
      segments: crescent-1, crescent-2, drive
      boundary: none, as it meets the main network nowhere
      partial repair: join crescent-1 at crescent-a to high-3 at (500, 0), 8 m away (frees 2 of 3 segments)

    Checked 10 segments and 0 pickup points, and found 2 pockets and 0 detours.

    """
  with_tool(() => {
    expect run_command("-", input: input) == CommandResult { exit_code: 1, stdout }
  })
}

// A quay faces the high street across a river, and their only bridge is at the east end.
const quayside = """
  {long_street}
  junction quay-west 0 120
  junction quay-east 1000 120
  junction depot 1100 0
  segment quay quay-west quay-east two-way
  segment new-bridge east quay-east two-way
  segment depot-road east depot two-way
  pickup ferry 20 0 on high-1
  """

const station = "pickup station 20 120 on quay"
const old_bridge = "segment old-bridge west quay-west two-way"

test "a detour's repairs are listed with the shortest drive first" with scenarios {
  wider = "{quayside}\n{station}".replace("120", "160")
  input = """
    {wider}
    segment old-bridge west quay-west one-way
    segment toll-bridge church quay-west one-way level 1
    junction ford-end 400 157
    segment ford church ford-end two-way
    """
  stdout = """
    Detour 1: station to ferry
      160 m apart, but 2,120 m by road, and 200 m back
      route: quay, new-bridge, high-3, high-2, high-1
      boundary: the short way goes against one-way old-bridge
      repair: reverse old-bridge, to run from quay-west to west (the longer drive becomes 831 m)
      repair: reverse toll-bridge, to run from quay-west to church (the longer drive becomes 831 m)
      repair: join ford at ford-end to quay at (400, 160), 3 m away (the longer drive becomes 920 m)

    Checked 9 segments and 2 pickup points, and found 0 pockets and 1 detour.

    """
  with_tool(() => {
    expect run_command("- --near 160", input: input) == CommandResult { exit_code: 1, stdout }
  })
}

test "a detour is gone once a bridge is added" with scenarios {
  earlier = "{quayside}\n{station}"
  expect_since(earlier, "{earlier}\n{old_bridge}", 0, """
    Gone detour: ferry to station

    Checked 7 segments and 2 pickup points, and found 0 pockets and 0 detours.
    Since the earlier map: 0 new, 0 standing, 1 gone.

    """)
}

test "a renamed pickup point is lost, and comes after the new findings" with scenarios {
  town = "{quayside}\n{station}\n{old_bridge}"
  input = "{town}\nban high-1 onto old-bridge at west\npickup tavern 700 0 on high-3"
  expect_since("{town}\npickup inn 700 0 on high-3", input, 1, """
    Detour 1: ferry to station
      120 m apart, but 2,080 m by road, and 160 m back
      route: high-1, high-2, high-3, new-bridge, quay
      boundary: the short way takes the banned turn high-1 onto old-bridge at west
      no single reversed direction or missing join mends it
      longer drive before: 160 m
      undo: lift the ban high-1 onto old-bridge at west

    Lost pickup point: inn is missing

    Checked 7 segments and 3 pickup points, and found 0 pockets and 1 detour.
    Since the earlier map: 2 new, 0 standing, 0 gone.

    """)
}

test "a trapped point's drives aren't compared" with scenarios {
  input = """
    {quayside}
    junction gate -20 140
    segment siding quay-west gate one-way
    pickup station -10 130 on siding
    junction pier 0 200
    segment pier quay-west pier two-way
    """
  expect_since("{input}\n{old_bridge}", input, 0, """
    Standing pocket 1: siding

    Checked 8 segments and 2 pickup points, and found 1 pocket and 0 detours.
    Since the earlier map: 0 new, 1 standing, 0 gone.

    """)
}

test "prints the model's whole report, and exits by it" (seed: u64) with scenarios {
  layout = each(Layout.all)
  (input, limits) = (random_town_text(seed, layout), layout.limits)
  map = map_file.read_map(input)
  stdout = expected_report(map, limits, findings.check(map, limits).detours)
  exit_code: u8 = if stdout.starts_with("Checked") { 0 } else { 1 }
  arguments = "{options_for(limits)} -"
  with_tool(() => {
    expect run_command(arguments, input: input) == CommandResult { exit_code, stdout }
  })
}

test "either map may come from standard input, but not both" with scenarios {
  clean = CommandResult {
    stdout: """
      Checked 1 segment and 1 pickup point, and found 0 pockets and 0 detours.
      Since the earlier map: 0 new, 0 standing, 0 gone.

      """,
  }

  with_tool(() => {
    expect run_command("lane.map --before -", input: lane) == clean
    expect run_command("--before lane.map -", input: lane) == clean
    both = run_command("- --before -", input: lane)
    expect both.exit_code == 2 and both.stdout == ""
    expect both.stderr.contains("MAP and EARLIER can't both be -")
  })
}

test "a bad earlier map is refused as a bad map is" with scenarios {
  bad = each("x", "bad.map", "-")
  with_tool(() => {
    expect run_command("lane.map --before {bad}", input: "") == run_command(bad, input: "")
    expect run_command("{bad} --before y", input: "") == run_command(bad, input: "")
  })
}

test "with --before, prints the model's whole report, and exits by it" (seed: u64) with scenarios {
  layout = each(Layout.all)
  ((input, earlier_text), limits) = (random_edited_town(seed, layout), layout.limits)
  chosen = findings.check(map_file.read_map(input), limits).detours
  stdout = expected_review(input, earlier_text, limits, chosen)
  exit_code: u8 = if stdout.contains("map: 0 new") { 0 } else { 1 }
  with_tool(() => {
    write_file("earlier.map", earlier_text)
    expect run_command("{options_for(limits)} - --before earlier.map", input: input)
      == CommandResult { exit_code, stdout }
  })
}
