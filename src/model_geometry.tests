// The slow model's measurements on the grid. model.tests says what the model may use.
import ./geometry { Point }
import ./network { Place, Segment }
import ./street_map { Pickup, StreetMap }

pub fn squared(a: Point, b: Point) -> Int { (a.x - b.x).pow(2) + (a.y - b.y).pow(2) }

pub fn distance(a: Point, b: Point) -> Int { squared(a, b).isqrt() }

pub fn position(map: StreetMap, place: Place) -> Point {
  segment = map.network.segments[place.segment]
  (start, end) = (map.junctions[segment.from].position, map.junctions[segment.to].position)
  if segment.length == 0 { return start }
  [dx, dy] = [end.x - start.x, end.y - start.y].map(whole => {
    whole.mul_div(place.offset, segment.length, :half_even) else panic("it's a fraction")
  }) else panic("there are two")

  Point { x: start.x + dx, y: start.y + dy }
}

// Returns how far along the segment a junction stands, and how far to its side. They come from the
// sides of the triangle that it makes with the segment's ends.
pub fn beside(map: StreetMap, junction: Size, segment: Segment) -> (Int, Int)? {
  point_beside(map, map.junctions[junction].position, segment)
}

fn point_beside(map: StreetMap, point: Point, segment: Segment) -> (Int, Int)? {
  (start, end) = (map.junctions[segment.from].position, map.junctions[segment.to].position)
  (base, near, far) = (squared(start, end), squared(start, point), squared(end, point))
  if far >= base + near or near >= base + far { return none }
  along = (base + near - far) / 2
  along_squared = along.mul_div(along, base, :ceiling) else panic("the base has a length")
  (min(along / segment.length, segment.length), (near - along_squared).isqrt())
}

pub fn is_within(map: StreetMap, junction: Size, segment: Segment, limit: Int) -> Bool {
  point = map.junctions[junction].position
  (beside(map, junction, segment) is some((_, gap)) and gap <= limit)
    or [segment.from, segment.to].any(end => distance(point, map.junctions[end].position) <= limit)
}

// Returns how far along the segment it comes closest to a junction.
pub fn nearest(map: StreetMap, junction: Size, segment: Segment) -> Int {
  if beside(map, junction, segment) is some((offset, _)) { return offset }
  [point, start, end] = [junction, segment.from, segment.to].map(id => map.junctions[id].position)
    else panic("there are three")
  if squared(point, start) <= squared(point, end) { 0 } else { segment.length }
}

// Returns how far along the segment the other crosses it.
pub fn crossing(map: StreetMap, segment: Segment, other: Segment) -> Int? {
  [a, b, c, d] = [segment.from, segment.to, other.from, other.to].map(
    id => map.junctions[id].position
  ) else panic("there are four")

  // This solves a + t (b - a) = c + u (d - c), where t and u are fractions of `whole`.
  whole = (b.x - a.x) * (d.y - c.y) - (b.y - a.y) * (d.x - c.x)
  t = whole.sign() * ((c.x - a.x) * (d.y - c.y) - (c.y - a.y) * (d.x - c.x))
  u = whole.sign() * ((c.x - a.x) * (b.y - a.y) - (c.y - a.y) * (b.x - a.x))
  if not (0 < t < whole.abs() and 0 < u < whole.abs()) { return none }
  segment.length.mul_div(t, whole.abs(), :half_even) else panic("t is a fraction")
}

// Returns how far a pickup point's coordinates are from its segment.
pub fn distance_off(map: StreetMap, pickup: Pickup) -> Int {
  (point, segment) = (pickup.address, map.network.segments[pickup.place.segment])
  if point_beside(map, point, segment) is some((_, gap)) { return gap }
  (start, end) = (map.junctions[segment.from].position, map.junctions[segment.to].position)
  min(distance(point, start), distance(point, end))
}
