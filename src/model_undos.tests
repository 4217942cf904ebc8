// A slow, plain model of the undos. It edits the lines of a map's text, as a dispatcher would.
import ./edited_towns { Lines, fits, line_for, text_of }
import ./findings { Limits }
import ./map_file { read_map }
import ./model
import ./model_comparison { detours, is_standing, same_pair, traps_pickup, traps_segment }
import ./model_drives { Pair }
import ./street_map { StreetMap }

// An undo as the report words it, and the map's lines once it's made.
pub data Undone { words: Text, lines: Lines }

pub fn all_undone(lines: Lines, earlier: Lines) -> List<Undone> {
  restores = streets(lines, earlier).map(street => Undone {
    words: "restore {street.join(", ")}",
    lines: restored(lines, earlier, street),
  })

  new_bans = Set.of(lines.filter(line => line[0] == "ban" and not earlier.has(line)))
  restores + new_bans.map(ban => Undone {
    words: "lift the {ban.join(" ")}",
    lines: lines.filter(line => line != ban),
  })
}

// From which junction to which a car may drive along a segment.
fn ways(segment: [Text]) -> Set<(Text, Text)> {
  var found = Set.of([(segment[2], segment[3])])
  if segment[4] == "two-way" { found.add((segment[3], segment[2])) }
  found
}

// Returns the names of each changed street's segments.
fn streets(lines: Lines, earlier: Lines) -> List<List<Text>> {
  segments = earlier.filter(line => line[0] == "segment")
  altered = segments.filter(was => {
    not (line_for(lines, "segment", was[1]) is some(now) and ways(now) == ways(was))
  })

  var found = List<List<Text>>()
  for first in altered {
    if found.any(street => street.has(first[1])) { continue }
    var street: Lines = [first]
    for _ in altered {
      ends = street.flat_map(line => copy line[2..4])
      bends = ends.filter(end => segments.count(line => line[2..4].has(end)) == 2)
      street = altered.filter(line => line == first or line[2..4].any(end => bends.has(end)))
    }

    found.push(street.map(line => line[1]))
  }

  found
}

fn restored(lines: Lines, earlier: Lines, street: [Text]) -> Lines {
  var after = copy lines
  for name in street {
    was = line_for(earlier, "segment", name) else panic("it's an earlier segment")
    match after.find_where(line => line[..2] == was[..2]) {
      some(at) => after[at] = was
      none => after.push(was)
    }

    for end in was[2..4] {
      if line_for(after, "junction", end) is not none { continue }
      after.push(line_for(earlier, "junction", end) else panic("the segment ended there"))
    }
  }

  after += earlier.filter(line => line[0] == "ban" and (street.has(line[1]) or street.has(line[3])))
  after.filter(line => fits(after, line))
}

// Tries every undo, and returns the words and the map of each that traps nothing that was fine.
pub fn harmless(map: StreetMap, lines: Lines, earlier: Lines) -> List<(Text, StreetMap)> {
  fine = fine_segments(map)
  all_undone(lines, earlier)
    .map(undone => (undone.words, read_map(text_of(undone.lines))))
    .filter(((_, after)) => fine_segments(after).has_all(fine))
}

fn fine_segments(map: StreetMap) -> Set<Text> {
  var fine = Set<Text>()
  for id, verdict in model.verdicts(map.network) {
    if verdict == "fine" { fine.add(map.segment_names[id]) }
  }

  fine
}

pub fn freeing(undone: [(Text, StreetMap)], segments: [Text], pickups: [Text]) -> List<Text> {
  undone.filter_map(((words, after)) => {
    is_left = segments.any(name => traps_segment(after, name))
      or pickups.any(name => traps_pickup(after, name))
    if is_left { none } else { words }
  })
}

pub fn mending(
  undone: [(Text, StreetMap)],
  limits: Limits,
  earlier_pairs: [Pair],
  pair: Pair,
) -> List<Text> {
  undone.filter_map(((words, after)) => {
    is_left = same_pair(detours(after, limits), pair) is some(now)
      and not is_standing(earlier_pairs, now, limits.max_drive)
    if is_left { none } else { words }
  })
}
