// What a car needs to know about a map: segments, the junctions where they meet, and banned turns.
// It has no names or coordinates, so it's cheap to copy when a repair is tried.

// Junctions and segments are numbered in the order that the map lists them.
pub type JunctionId = Size
pub type SegmentId = Size

// A one-way segment runs from `from` to `to`. Lengths are in centimetres.
pub data Segment { from: JunctionId, to: JunctionId, is_one_way: Bool, level: Int, length: Int }
  where from != to and length >= 0

// A car that reaches the junction `at` on the segment `from` may not leave it on `onto`.
pub data Ban { from: SegmentId, onto: SegmentId, at: JunctionId }

// A place on a segment, `offset` centimetres from its `from` end.
pub data Place { segment: SegmentId, offset: Int }

pub type Spot = junction(JunctionId) | along(Place)

pub data Network { junction_count: Size, segments: List<Segment>, bans: Set<Ban> }

pub fn Segment.ends_at(self, junction: JunctionId) -> Bool { @from == junction or @to == junction }

pub fn Segment.reversed(self) -> Segment { Segment { ..self, from: @to, to: @from } }

// Returns the same place, measured from the other end of its segment.
pub fn Network.flipped(self, place: Place) -> Place {
  Place { ..place, offset: @segments[place.segment].length - place.offset }
}
