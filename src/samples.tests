// Maps for the tests, and the reports on them.
import random
import ./findings { Limits, check }
import ./map_file { read_map }
import ./report { describe }
import ./street_map { StreetMap }

pub const usual_limits = Limits { max_gap: 5_00, max_distance: 150_00, max_drive: 1500_00 }

pub const no_repair = "no single reversed direction or missing join mends it"

pub fn report_of(map_text: Str, max_gap: Int = usual_limits.max_gap) -> Text {
  map = read_map(map_text)
  describe(map, check(map, Limits { ..usual_limits, max_gap }))
}

// Returns the lines of the report that name a repair, or say that there's none.
pub fn repair_lines(map_text: Str, max_gap: Int = usual_limits.max_gap) -> List<Text> {
  report = report_of(map_text, max_gap)
  lines: List<Text> = report.lines().map(line => Text(line.trim()))
  lines.filter(line => line.contains("repair: ") or line == no_repair)
}

// A two-way street, and junctions around it for tests to build on.
//
//          D      E      F
//
//   A ==== B ==== C ==== G ==== H
const high_street = """
  junction A 0 0
  junction B 100 0
  junction C 200 0
  junction G 300 0
  junction H 400 0
  junction D 100 100
  junction E 200 100
  junction F 300 100
  segment ab A B two-way
  segment bc B C two-way
  segment cg C G two-way
  segment gh G H two-way
  """

pub fn high_street_with(lines: [Str]) -> StreetMap { read_map("{high_street}\n{lines.join("\n")}") }

// Two pickup points that face each other across a river, a kilometre from its only crossing.
//
//   N == clinic ========== NE
//                          ||
//   S == school ========== SE
pub const hairpin = """
  junction S 0 0
  junction SE 1000 0
  junction NE 1000 100
  junction N 0 100
  segment south S SE two-way
  segment bend SE NE two-way
  segment north N NE two-way
  pickup school 10 0 on south
  pickup clinic 10 100 on north
  """

pub fn hairpin_with(lines: [Str]) -> StreetMap { read_map("{hairpin}\n{lines.join("\n")}") }

// Where a made-up town's junctions stand, and limits at which it has gaps and detours.
pub table Layout | limits: Limits {
  blocks         | Limits { max_gap: 5_00, max_distance: 300_00, max_drive: 250_00 }
  crowded        | Limits { max_gap: 5_00, max_distance: 20_00, max_drive: 20_00 }
  lattice        | Limits { max_gap: 1_00, max_distance: 5_00, max_drive: 5_00 }
}

fn Layout.junction_position(self, edit rng: random.Rng, junction: Int) -> Text {
  // The first two junctions are at least a metre apart.
  match self {
    // Junctions at the same corner of the grid stand a few metres apart, or in the same place.
    :blocks => "{100 * rng.below(4) + junction % 3} {100 * rng.below(3) + junction / 3 % 2}"
    :crowded | :lattice if junction == 0 => "-1 {rng.below(6)}"
    :crowded | :lattice => @any_position(edit rng)
  }
}

fn Layout.any_position(self, edit rng: random.Rng) -> Text {
  match self {
    :blocks => "{rng.below(300)} {rng.below(200)}"
    // Streets run at any angle, and often pass close to junctions.
    :crowded => "{F64(rng.below(30_00)) / 100.0} {F64(rng.below(30_00) - 15_00) / 100.0}"
    // Streets often touch, and distances are often exactly at a limit.
    :lattice => "{rng.below(6)} {rng.below(6)}"
  }
}

// Makes up a small map.
pub fn random_town(seed: u64, layout: Layout) -> StreetMap {
  read_map(random_town_text(seed, layout))
}

// Its junctions are few, so that segments often meet, cross and overlap.
pub fn random_town_text(seed: u64, layout: Layout) -> Text {
  var rng = random.new(seed), text = ""
  junction_count = 2 + rng.below(9)
  for junction in 0..junction_count {
    text.add("junction j{junction} {layout.junction_position(edit rng, junction)}\n")
  }

  var ends = List<[Int; 2]>()
  for segment in 0..=rng.below(14) {
    // The first segment is at least a metre long, as one in every map has to be.
    from = if segment == 0 { 0 } else { rng.below(junction_count) }
    to = if segment == 0 { 1 } else { (from + 1 + rng.below(junction_count - 1)) % junction_count }
    direction = if rng.below(2) == 0 { "one-way" } else { "two-way" }
    text.add("segment s{segment} j{from} j{to} {direction} level {Int(rng.below(5) == 0)}\n")
    ends.push([from, to])
  }

  for _ in 0..rng.below(12) {
    from = rng.below(ends.size)
    onto = rng.below(ends.size)
    at = ends[from][rng.below(2)]
    if ends[onto].has(at) { text.add("ban s{from} onto s{onto} at j{at}\n") }
  }

  for pickup in 0..rng.below(9) {
    position = layout.any_position(edit rng)
    text.add("pickup p{pickup} {position} on s{rng.below(ends.size)}\n")
  }

  text
}
