// Points and straight lines on a flat grid. Everything is in whole centimetres, so that the same
// map gives the same findings on every machine.

// 10,000 km, which covers a UTM zone, and keeps the products below within an Int.
pub const max_coordinate = 1_000_000_000

pub type Coordinate = Int where -max_coordinate <= it <= max_coordinate

pub data Point { x: Coordinate, y: Coordinate }

pub data Line { start: Point, end: Point }

pub fn Point.distance_to(self, other: Point) -> Int {
  dx = other.x - @x
  dy = other.y - @y
  (dx * dx + dy * dy).isqrt()
}

pub fn Line.length(self) -> Int { @start.distance_to(@end) }

// Returns how far along the line it comes closest to `point`.
pub fn Line.nearest_offset(self, point: Point) -> Int {
  length = @length()
  if length == 0 { return 0 }
  dot = (point.x - @start.x) * (@end.x - @start.x) + (point.y - @start.y) * (@end.y - @start.y)

  // A point that lies beyond an end is closest to that end.
  (dot / length).clamp(0, length)
}

// Rounds to whole metres, as in "1,250 m".
pub fn metres_text(centimetres: Int) -> Text { "{((centimetres + 50) / 100).with_commas()} m" }

test "the farthest corners of the grid can be measured" {
  low = Point { x: -max_coordinate, y: -max_coordinate }
  high = Point { x: max_coordinate, y: max_coordinate }
  expect Line { start: low, end: high }.nearest_offset(high) == 2_828_427_124
}

test "the nearest place on a line is beside the point, or else at an end" {
  line = Line { start: Point { x: 100, y: 100 }, end: Point { x: 400, y: 500 } }
  expect line.length() == 500
  expect line.nearest_offset(Point { x: 290, y: 270 }) == 250
  expect line.nearest_offset(Point { x: 0, y: 0 }) == 0
  expect line.nearest_offset(Point { x: 900, y: 900 }) == 500
}
