// Points and straight lines on a flat grid. Everything is in whole centimetres, so that the same
// map gives the same findings on every machine.

// 10,000 km, which covers a UTM zone, and keeps the products below within an Int.
pub const max_coordinate = 1_000_000_000

pub type Coordinate = Int where -max_coordinate <= it <= max_coordinate

pub type Metres = Decimal(2)

pub data Point { x: Coordinate, y: Coordinate }

pub data Line { start: Point, end: Point }

pub fn Point.distance_to(self, other: Point) -> Int {
  dx = other.x - @x
  dy = other.y - @y
  (dx * dx + dy * dy).isqrt()
}

pub fn Line.length(self) -> Int { @start.distance_to(@end) }

// Returns how far along the line it comes closest to `point`.
pub fn Line.nearest_offset(self, point: Point) -> Int {
  length = @length()
  if length == 0 { return 0 }

  // A point that lies beyond an end is closest to that end.
  (@progress_of(point) / length).clamp(0, length)
}

// Returns how far `point` is from the side of the line, or none if it's closest to an end. It isn't
// measured to `point_at`, whose rounding can move a slanting line away from a point that's on it.
pub fn Line.distance_beside(self, point: Point) -> Int? {
  length_squared = @progress_of(@end)
  if not (0 < @progress_of(point) < length_squared) { return none }
  side = @side_of(point)
  squared = side.mul_div(side, length_squared, :floor) else panic("it's within the grid")
  squared.isqrt()
}

pub fn Line.distance_to(self, point: Point) -> Int {
  @distance_beside(point) else min(@start.distance_to(point), @end.distance_to(point))
}

// Returns how far along each line they cross or touch. Where they run together, it gives just the
// ends of that stretch.
pub fn Line.meeting_offsets(self, other: Line) -> List<(Int, Int)> {
  var offsets = List<(Int, Int)>()
  if @crossing_offset(other) is some(here) and other.crossing_offset(self) is some(there) {
    offsets.push((here, there))
  }

  for (end, here) in [(@start, 0), (@end, @length())] {
    if other.touches(end) { offsets.push((here, other.nearest_offset(end))) }
  }

  for (end, there) in [(other.start, 0), (other.end, other.length())] {
    if @touches(end) { offsets.push((@nearest_offset(end), there)) }
  }

  offsets
}

// Most points are plainly over a centimetre to one side, which is quicker to see than to measure.
fn Line.touches(self, point: Point) -> Bool {
  length_at_most = (@end.x - @start.x).abs() + (@end.y - @start.y).abs()
  @side_of(point).abs() <= length_at_most and @distance_to(point) == 0
}

pub fn Line.point_at(self, offset: Int) -> Point {
  length = @length()
  if length == 0 { return @start }
  Point {
    x: @start.x + share(@end.x - @start.x, offset, length),
    y: @start.y + share(@end.y - @start.y, offset, length),
  }
}

// Returns how far along this line the other crosses it. Lines that only touch don't cross.
pub fn Line.crossing_offset(self, other: Line) -> Int? {
  before = other.side_of(@start)
  after = other.side_of(@end)
  if before.sign() * after.sign() >= 0 { return none }
  if @side_of(other.start).sign() * @side_of(other.end).sign() >= 0 { return none }
  share(@length(), before.abs(), before.abs() + after.abs())
}

// How far a point is past the line's start, in the line's direction, times the line's length.
fn Line.progress_of(self, point: Point) -> Int {
  (point.x - @start.x) * (@end.x - @start.x) + (point.y - @start.y) * (@end.y - @start.y)
}

// Positive for a point to the left of the line and negative to the right, in proportion to its
// distance.
fn Line.side_of(self, point: Point) -> Int {
  (@end.x - @start.x) * (point.y - @start.y) - (@end.y - @start.y) * (point.x - @start.x)
}

fn share(amount: Int, part: Int, whole: Int) -> Int {
  amount.mul_div(part, whole, :half_even) else panic("a part is no more than the whole")
}

// Writes a length exactly, as in "12.5".
pub fn exact_metres(centimetres: Int) -> Text {
  Metres.units(centimetres).text().without_trailing_zeros()
}

// Rounds to whole metres, as in "1,250 m".
pub fn metres_text(centimetres: Int) -> Text { "{((centimetres + 50) / 100).with_commas()} m" }

test "the farthest corners of the grid can be measured" {
  low = Point { x: -max_coordinate, y: -max_coordinate }
  high = Point { x: max_coordinate, y: max_coordinate }
  diagonal = Line { start: low, end: high }
  expect diagonal.nearest_offset(high) == 2_828_427_124
  expect diagonal.point_at(2_828_427_124) == high
  other = Line { start: Point { ..low, y: high.y }, end: Point { ..high, y: low.y } }
  expect diagonal.crossing_offset(other) == 1_414_213_562
  expect diagonal.distance_beside(other.start) == 1_414_213_562
}

test "the nearest place on a line is beside the point, or else at an end" {
  line = Line { start: Point { x: 100, y: 100 }, end: Point { x: 400, y: 500 } }
  expect line.length() == 500
  expect line.nearest_offset(Point { x: 290, y: 270 }) == 250
  expect line.nearest_offset(Point { x: 0, y: 0 }) == 0
  expect line.nearest_offset(Point { x: 900, y: 900 }) == 500
}

test "lines that touch, run together or stop short don't cross" {
  line = Line { start: Point { x: 0, y: 0 }, end: Point { x: 400, y: 0 } }
  above = Point { x: 100, y: 100 }
  expect line.crossing_offset(Line { start: above, end: Point { x: 500, y: -300 } }) == 200
  expect line.crossing_offset(Line { start: above, end: Point { x: 100, y: each(0, 1) } }) is none
  expect line.crossing_offset(Line { start: above, end: Point { x: 900, y: -100 } }) is none
  expect line.crossing_offset(line) is none
}

test "lines meet where they cross or touch, and at both ends of a stretch that they share" {
  line = Line { start: Point { x: 0, y: 0 }, end: Point { x: 400, y: 0 } }
  above = Point { x: 100, y: 100 }
  ends = [-50, 0, 1].map(y => Point { x: 100, y })
  expect ends.map(end => line.meeting_offsets(Line { start: above, end }))
    == [[(100, 100)], [(100, 100)], []]
  along = Line { start: Point { x: 500, y: 0 }, end: Point { x: 300, y: 0 } }
  expect line.meeting_offsets(along) == [(400, 100), (300, 200)]
}

test "a point touches a line just if it's under a centimetre from it" (line: Line, towards: Point) {
  on_line = line.point_at(line.nearest_offset(towards))
  x = Coordinate.of(on_line.x + each(-2..=2)) else return
  y = Coordinate.of(on_line.y + each(-2..=2)) else return
  expect line.touches(Point { x, y }) == (line.distance_to(Point { x, y }) == 0)
}

test "a line of no length is just its start" {
  point = Point { x: 3, y: 4 }
  dot = Line { start: point, end: point }
  expect dot.point_at(dot.nearest_offset(Point { x: 50, y: 50 })) == point
}
