// A map as its author sees it: the network, with the names and positions of its parts.
import ./geometry { Line, Point }
import ./network { Network, Place, SegmentId, Spot }

pub data Junction { name: Text, position: Point }

// `address` is where the map puts it, and `place` is the nearest to that on its segment.
pub data Pickup { name: Text, address: Point, place: Place }

// `junctions` and `segment_names` are indexed by the network's ids.
pub data StreetMap {
  network: Network,
  junctions: List<Junction>,
  segment_names: List<Text>,
  pickups: List<Pickup>,
}

pub fn StreetMap.line(self, id: SegmentId) -> Line {
  segment = @network.segments[id]
  Line { start: @junctions[segment.from].position, end: @junctions[segment.to].position }
}

pub fn StreetMap.nearest_place(self, segment: SegmentId, point: Point) -> Place {
  Place { segment, offset: @line(segment).nearest_offset(point) }
}

pub fn StreetMap.position(self, spot: Spot) -> Point {
  match spot {
    :junction(id) => @junctions[id].position
    :along(place) => @line(place.segment).point_at(place.offset)
  }
}

pub fn StreetMap.meeting_offsets(self, one: SegmentId, other: SegmentId) -> List<(Int, Int)> {
  @line(one).meeting_offsets(@line(other))
}

// How far a pickup point's coordinates are from the segment that it names.
pub fn StreetMap.distance_off(self, pickup: Pickup) -> Int {
  @line(pickup.place.segment).distance_to(pickup.address)
}
