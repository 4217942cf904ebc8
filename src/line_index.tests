import random
import ./geometry { Point }

fn random_line(edit rng: random.Rng) -> Line {
  start = Point { x: rng.below(100) - 50, y: rng.below(100) - 50 }
  Line { start, end: Point { x: start.x + rng.below(21) - 10, y: start.y + rng.below(21) - 10 } }
}

// The distance between two ranges on one axis, whose ends may be in either order.
fn space_between(a: [Int; 2], b: [Int; 2]) -> Int {
  max(min(a[0], a[1]) - max(b[0], b[1]), min(b[0], b[1]) - max(a[0], a[1]))
}

test "finds the same lines as looking at each" (seed: u64) {
  var rng = random.new(seed)
  lines = List.filled_by(rng.below(200), _ => random_line(edit rng))
  probe = random_line(edit rng)
  distance = rng.below(10)
  expected = List.filled_by(lines.size, id => Size(id)).filter(id => {
    line = lines[id]
    space_between([line.start.x, line.end.x], [probe.start.x, probe.end.x]) <= distance
      and space_between([line.start.y, line.end.y], [probe.start.y, probe.end.y]) <= distance
  })

  expect LineIndex(lines).near(probe, distance) == expected
}
