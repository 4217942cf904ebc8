// Pairs of maps for the tests of --before: a made-up town, and the same town after some edits.
import random
import ./findings { Limits }
import ./samples { Layout, random_town_text, usual_limits }

// A map's text, as the words of each line.
pub type Lines = List<List<Text>>

pub fn lines_of(text: Str) -> Lines {
  lines = text.lines().map(line => line.words().map(word => Text(word)))
  lines.filter(words => not words.is_empty())
}

pub fn text_of(lines: Lines) -> Text { lines.map(words => words.join(" ")).join("\n") }

// Whether a line names only things that the map has, and a ban's segments end at its junction.
pub fn fits(lines: Lines, words: [Text]) -> Bool {
  match words {
    ["ban", from, _, onto, _, at] => [from, onto].all(name => {
      line_for(lines, "segment", name) is some(segment) and segment[2..4].has(at)
    })
    ["pickup", _, _, _, _, segment] => line_for(lines, "segment", segment) is not none
    else => true
  }
}

pub fn line_for(lines: Lines, kind: Str, name: Str) -> List<Text>? {
  lines.first_where(words => words[0] == kind and words[1] == name)
}

// Returns the texts of a map and of an earlier one. Either may be the one that was edited, so
// things are added as often as they're removed.
pub fn random_edited_town(seed: u64, layout: Layout) -> (Text, Text) {
  var rng = random.new(~seed)
  original = random_town_text(seed, layout)
  var lines = lines_of(original)
  for _ in 0..=rng.below(5) {
    make_edit(edit lines, edit rng, layout)
    lines = lines.filter(words => fits(lines, words))
  }

  // Nothing may rely on the two maps being in the same order.
  if rng.below(3) == 0 { rng.shuffle(edit lines) }
  edited = text_of(lines.filter(words => words[0] != "junction" or is_named(lines, words[1])))
  if rng.below(2) == 0 { (edited, original) } else { (original, edited) }
}

fn is_named(lines: Lines, junction: Str) -> Bool {
  lines.any(words => words[0] == "segment" and (words[2] == junction or words[3] == junction))
}

// Segment s0 and its two junctions stay where they are, since a map needs one that's a metre long.
fn make_edit(edit lines: Lines, edit rng: random.Rng, layout: Layout) {
  at = rng.below(lines.size)
  var words = copy lines[at]
  junction = "j{rng.below(lines.count(line => line[0] == "junction"))}"
  segments = lines.filter(line => line[0] == "segment")
  other = rng.choice(segments) else panic("s0 stays")
  position = lines_of(layout.any_position(edit rng))[0]
  is_fixed = ["s0", "j0", "j1"].has(words[1])
  match (words[0][..], rng.below(7)) {
    ("segment", 0) => words.swap(2, 3)
    ("segment", 1) => words[4] = if words[4] == "one-way" { "two-way" } else { "one-way" }
    ("segment", 2) if not is_fixed and words[2] != junction => words[3] = junction
    ("segment", 3) if not is_fixed => words = []
    ("segment", 4) if not is_fixed => words[1] = "{words[1]}-renamed"
    ("segment", 5) => words[6] = "2"
    ("segment" | "junction", _) if rng.below(4) > 0 => {
      end = other[2 + rng.below(2)]
      onto = rng.choice(segments.filter(line => line[2..4].has(end))) else panic("other ends there")
      lines.push(lines_of("ban {other[1]} onto {onto[1]} at {end}")[0])
    }
    ("junction", _) if not is_fixed => words = words[..2] + position
    ("pickup", 0 | 1) => words = words[..2] + position + words[4..]
    ("pickup", 2 | 3) => words[5] = other[1]
    ("ban" | "pickup", _) => words = []
    else => {}
  }

  lines[at] = words
  lines.retain(line => not line.is_empty())
}

pub const river_limits = Limits { ..usual_limits, max_distance: 300_00, max_drive: 200_00 }

// Returns the texts of two maps of a river, whose bridges differ. Most of those are one-way, so a
// detour's two drives often change by different amounts.
pub fn random_edited_river(seed: u64) -> (Text, Text) {
  var rng = random.new(seed), banks = "", x = 0
  for at in 0..=5 {
    banks.add("junction s{at} {x} 0\njunction n{at} {x} 100\n")
    if at == 5 { break }
    for (bank, y) in [("s", 0), ("n", 100)] {
      banks.add("segment {bank}{at} {bank}{at} {bank}{at + 1} two-way\n")
      if at == 0 or rng.below(6) == 0 { banks.add("pickup {bank}{at} {x} {y} on {bank}{at}\n") }
    }

    x += rng.choice([10, 30, 150, 300]) else panic("there are four")
  }

  // The last bridge stays, and so do the dead ends where cars can turn round.
  banks.add("junction quay {x + 50} 0\nsegment quay s5 quay two-way\nsegment b5 s5 n5 two-way\n")
  banks.add("junction dock {x + 50} 100\nsegment dock n5 dock two-way\n")
  var map = copy banks, earlier = copy banks
  for at in 0..5 {
    bridge = random_bridge(edit rng, at)
    earlier.add(bridge)
    map.add(if rng.below(2) == 0 { bridge } else { random_bridge(edit rng, at) })
  }

  (map, earlier)
}

fn random_bridge(edit rng: random.Rng, at: Int) -> Text {
  match rng.below(10) {
    0 | 1 => "segment b{at} s{at} n{at} one-way\n"
    2 => "segment b{at} n{at} s{at} one-way\n"
    3 => "segment b{at} s{at} n{at} two-way\nban b{at} onto n{at} at n{at}\n"
    else => ""
  }
}
