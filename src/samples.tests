// Maps for the tests, and the reports on them.
import random
import ./findings { Limits, check }
import ./map_file { read_map }
import ./report { describe }
import ./street_map { StreetMap }

pub const usual_limits = Limits {
  max_gap: 5_00,
  max_reach: 25_00,
  max_distance: 150_00,
  max_drive: 1500_00,
}

pub const no_repair = "no single reversed direction or missing join mends it"

pub fn report_of(map_text: Str, max_gap: Int = usual_limits.max_gap) -> Text {
  map = read_map(map_text)
  describe(map, check(map, Limits { ..usual_limits, max_gap }))
}

// Returns the lines of the report that name a repair, or say that there's none.
pub fn repair_lines(map_text: Str, max_gap: Int = usual_limits.max_gap) -> List<Text> {
  advice_in(report_of(map_text, max_gap), "repair: ", no_repair)
}

// Returns, without their indents, the lines of a report that have the label or are `no_advice`.
pub fn advice_in(report: Str, label: Str, no_advice: Str) -> List<Text> {
  lines: List<Text> = report.lines().map(line => Text(line.trim()))
  lines.filter(line => line.contains(label) or line == no_advice)
}

// A two-way street, and junctions around it for tests to build on.
//
//          D      E      F
//
//   A ==== B ==== C ==== G ==== H
pub const short_street = """
  junction A 0 0
  junction B 100 0
  junction C 200 0
  junction G 300 0
  junction H 400 0
  junction D 100 100
  junction E 200 100
  junction F 300 100
  segment ab A B two-way
  segment bc B C two-way
  segment cg C G two-way
  segment gh G H two-way
  """

pub fn short_street_with(lines: [Str]) -> StreetMap {
  read_map("{short_street}\n{lines.join("\n")}")
}

// A kilometre of two-way street along y = 0, as in README.md's example.
pub const long_street = """
  junction west 0 0
  junction market 200 0
  junction church 400 0
  junction east 1000 0
  segment high-1 west market two-way
  segment high-2 market church two-way
  segment high-3 church east two-way
  """

// A two-way road that meets nothing, between junctions NAME-top and NAME-end at these positions.
pub fn lone_road(name: Str, top: Str, end: Str) -> Text {
  """
    junction {name}-top {top}
    junction {name}-end {end}
    segment {name} {name}-top {name}-end two-way

    """
}

// Two pickup points that face each other across a river, a kilometre from its only crossing.
//
//   N == clinic ========== NE
//                          ||
//   S == school ========== SE
pub const hairpin = """
  junction S 0 0
  junction SE 1000 0
  junction NE 1000 100
  junction N 0 100
  segment south S SE two-way
  segment bend SE NE two-way
  segment north N NE two-way
  pickup school 10 0 on south
  pickup clinic 10 100 on north
  """

pub fn hairpin_with(lines: [Str]) -> StreetMap { read_map("{hairpin}\n{lines.join("\n")}") }

// Where a made-up town's junctions stand, and limits at which it has gaps and detours.
pub table Layout | limits: Limits {
  blocks         | Limits { max_gap: 5_00, max_reach: 99_00, max_distance: 300_00, max_drive: 250_00 }
  crowded        | Limits { max_gap: 5_00, max_reach: 15_00, max_distance: 20_00, max_drive: 20_00 }
  lattice        | Limits { max_gap: 1_00, max_reach: 3_00, max_distance: 5_00, max_drive: 5_00 }
}

fn Layout.junction_position(self, edit rng: random.Rng, junction: Int) -> Text {
  // The first two junctions are at least a metre apart.
  match self {
    // Junctions at the same corner of the grid stand a few metres apart, or in the same place.
    :blocks => "{100 * rng.below(4) + junction % 3} {100 * rng.below(3) + junction / 3 % 2}"
    :crowded | :lattice if junction == 0 => "-1 {rng.below(6)}"
    :crowded | :lattice => @any_position(edit rng)
  }
}

pub fn Layout.any_position(self, edit rng: random.Rng) -> Text {
  match self {
    :blocks => "{rng.below(300)} {rng.below(200)}"
    // Streets run at any angle, and often pass close to junctions.
    :crowded => "{F64(rng.below(30_00)) / 100.0} {F64(rng.below(30_00) - 15_00) / 100.0}"
    // Streets often touch, and distances are often exactly at a limit.
    :lattice => "{rng.below(6)} {rng.below(6)}"
  }
}

// Makes up a small map.
pub fn random_town(seed: u64, layout: Layout) -> StreetMap {
  read_map(random_town_text(seed, layout))
}

// Its junctions are few, so that segments often meet, cross and overlap.
pub fn random_town_text(seed: u64, layout: Layout) -> Text {
  var rng = random.new(seed), text = ""
  junction_count = 2 + rng.below(9)
  for junction in 0..junction_count {
    text.add("junction j{junction} {layout.junction_position(edit rng, junction)}\n")
  }

  var ends = List<[Int; 2]>()
  for segment in 0..=rng.below(14) {
    // The first segment is at least a metre long, as one in every map has to be.
    from = if segment == 0 { 0 } else { rng.below(junction_count) }
    to = if segment == 0 { 1 } else { (from + 1 + rng.below(junction_count - 1)) % junction_count }
    direction = if rng.below(2) == 0 { "one-way" } else { "two-way" }
    text.add("segment s{segment} j{from} j{to} {direction} level {Int(rng.below(5) == 0)}\n")
    ends.push([from, to])
  }

  for _ in 0..rng.below(12) {
    from = rng.below(ends.size)
    onto = rng.below(ends.size)
    at = ends[from][rng.below(2)]
    if ends[onto].has(at) { text.add("ban s{from} onto s{onto} at j{at}\n") }
  }

  for pickup in 0..rng.below(9) {
    position = layout.any_position(edit rng)
    text.add("pickup p{pickup} {position} on s{rng.below(ends.size)}\n")
  }

  text
}

// Makes up two towns on the same ground, with no junction in common. So at least one of them meets
// the main network nowhere. The second is smaller, and often has dead ends.
pub fn random_split_town_text(seed: u64, layout: Layout) -> Text {
  var rng = random.new(seed), text = random_town_text(seed, layout)
  var junction_count = 0
  for segment in 0..=rng.below(4) {
    // A street starts afresh or branches off, and ends at a new junction.
    if segment == 0 or rng.below(4) == 0 {
      text.add("junction k{junction_count} {layout.any_position(edit rng)}\n")
      junction_count += 1
    }

    (near, far) = ("k{junction_count - 1 - rng.below(min(junction_count, 2))}", "k{junction_count}")
    text.add("junction {far} {layout.any_position(edit rng)}\n")
    junction_count += 1
    way = match rng.below(10) {
      0 => "{near} {far} one-way"
      1 => "{far} {near} one-way"
      else => "{near} {far} two-way"
    }

    text.add("segment t{segment} {way} level {Int(rng.below(6) == 0)}\n")
    if rng.below(6) == 0 { text.add("ban t{segment} onto t{segment} at {far}\n") }
  }

  text
}

pub const side_road_limits = Limits {
  max_gap: 5_00,
  max_reach: 25_00,
  max_distance: 400_00,
  max_drive: 400_00,
}

// Where a side road's junctions stand, give or take 3 m. The high street runs along y = 0.
const side_road_courses: List<List<(Int, Int)>> = [
  [(120, 0), (120, 60)],
  [(120, -20), (120, 0), (120, 60)],
  [(150, -60), (197, 0)],
  [(150, -60), (197, 0), (197, 60)],
]

// Makes up a high street, and a side road from its middle that comes back to it, close to the
// turning, or to the dead end. So one gap often has several kinds of join, and only some of them
// work.
pub fn random_side_road(seed: u64) -> StreetMap {
  var rng = random.new(seed)
  var text = """
    junction west 0 0
    junction j0 100 0
    junction east 200 0
    segment high-1 west j0 two-way
    segment high-2 j0 east two-way
    pickup shop 90 0 on high-1

    """
  course = rng.choice(side_road_courses) else panic("there are four")
  for index, (x, y) in course {
    junction = index + 1
    (dx, dy) = (F64(rng.below(6_00) - 3_00) / 100.0, F64(rng.below(6_00) - 3_00) / 100.0)
    text.add("junction j{junction} {F64(x) + dx} {F64(y) + dy}\n")
    (near, far) = ("j{junction - 1}", "j{junction}")
    way = match rng.below(6) {
      0 => "{near} {far} one-way"
      1 => "{far} {near} one-way"
      else => "{near} {far} two-way"
    }

    text.add("segment s{junction} {way} level {Int(rng.below(12) == 0)}\n")
  }

  last = course.size
  text.add("pickup school 120 30 on s{last}\n")
  for turn in ["high-1 onto s1", "high-2 onto s1", "s1 onto high-1", "s1 onto high-2"] {
    if rng.below(3) > 0 { text.add("ban {turn} at j0\n") }
  }

  // A long way round turns many of the pockets into detours.
  if rng.below(2) == 0 {
    text.add("junction far 100 900\n")
    text.add("segment ring-1 east far two-way\nsegment ring-2 far j{last} two-way\n")
  }

  read_map(text)
}
