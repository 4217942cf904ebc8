// Reads the map format that README.md describes.
import printf
import ./geometry { Coordinate, Point, max_coordinate }
import ./network { Ban, Network, Segment }
import ./street_map { Junction, Pickup, StreetMap }

// `line` is none for a mistake in the map as a whole.
pub data MapError { line: Int?, message: Text }

type BadLine { message: Text }

// Lines are read one kind at a time, in this order, so that a name can be used above its own line.
table Kind | form: Str {
  junction | "junction NAME X Y"
  segment  | "segment NAME FROM TO one-way|two-way [level N]"
  ban      | "ban SEGMENT onto SEGMENT at JUNCTION"
  pickup   | "pickup NAME X Y on SEGMENT"
}

// The names of one kind of thing, and the numbers that they were given.
type Names { kind: Kind, ids: Map<Text, Size> = Map() }

fn Names.declare(edit self, name: Str) {
  if @ids.has(name) {
    fail BadLine { message: "there's already a {@kind.name} named {name}" }
  }

  @ids[name] = @ids.size
}

fn Names.id_of(self, name: Str) -> Size {
  @ids.get(name) else fail BadLine { message: "there's no {@kind.name} named {name}" }
}

type Reader {
  map: StreetMap,
  junctions: Names = Names { kind: :junction },
  segments: Names = Names { kind: :segment },
  pickups: Names = Names { kind: :pickup },
}

pub fn read_map(bytes: [u8]) -> StreetMap {
  text = bytes.utf8() else fail MapError { line: none, message: "the map isn't UTF-8 text" }

  // A bare CR ends a line too, or a comment would run on and hide the next one.
  plain = text.trim_prefix("\u{feff}").replace("\r\n", "\n").replace("\r", "\n")
  lines = plain.lines()
  network = Network { junction_count: 0, segments: [], bans: Set() }
  var reader = Reader { map: StreetMap { network, junctions: [], segment_names: [], pickups: [] } }
  for kind in Kind.all {
    for index, line in lines {
      reader.read_line(kind, line.cut('#').0) catch e {
        fail MapError { line: index + 1, message: e.message }
      }
    }
  }

  segments = reader.map.network.segments
  if segments.is_empty() {
    fail MapError { line: none, message: "the map has no segments" }
  }

  if segments.all(segment => segment.length < 100) {
    message = "every segment is under a metre long. Coordinates must be in metres, not degrees"
    fail MapError { line: none, message }
  }

  take reader.map
}

// Adds what the line declares to the map, if it's of the wanted kind.
fn Reader.read_line(edit self, wanted: Kind, line: Str) {
  keyword = line.words().first() else return
  kind = Kind.from_name(keyword)
    else fail BadLine { message: "expected junction, segment, ban or pickup, but found {keyword}" }
  if kind != wanted { return }

  // Names are printed in the report, where such a character could disguise a finding.
  if line.words().any(word => printf.replace_control_chars(word) != word) {
    fail BadLine { message: "the line has a control character" }
  }

  match line.words().list() {
    ["junction", name, x, y] => @add_junction(name, read_point(x, y))
    ["segment", name, from, to, direction] => @add_segment(name, from, to, direction, 0)
    ["segment", name, from, to, direction, "level", level] =>
      @add_segment(name, from, to, direction, read_level(level))
    ["ban", from, "onto", onto, "at", junction] => @add_ban(from, onto, junction)
    ["pickup", name, x, y, "on", segment] => @add_pickup(name, read_point(x, y), segment)
    else => fail BadLine { message: "expected {kind.form}" }
  }
}

fn Reader.add_junction(edit self, name: Str, position: Point) {
  @junctions.declare(name)
  @map.junctions.push(Junction { name, position })
  @map.network.junction_count = @map.junctions.size
}

fn Reader.add_segment(edit self, name: Str, start: Str, end: Str, direction: Str, level: Int) {
  @segments.declare(name)
  from = @junctions.id_of(start)
  to = @junctions.id_of(end)
  if from == to {
    fail BadLine { message: "{name} starts and ends at the same junction" }
  }

  is_one_way = match direction {
    "one-way" => true
    "two-way" => false
    else => fail BadLine { message: "expected one-way or two-way, but found {direction}" }
  }

  length = @map.junctions[from].position.distance_to(@map.junctions[to].position)
  @map.network.segments.push(Segment { from, to, is_one_way, level, length })
  @map.segment_names.push(name)
}

// A ban that a one-way street makes pointless is kept, since that street may be the mistake.
fn Reader.add_ban(edit self, from: Str, onto: Str, junction: Str) {
  at = @junctions.id_of(junction)
  for name in [from, onto] {
    if not @map.network.segments[@segments.id_of(name)].ends_at(at) {
      fail BadLine { message: "{name} doesn't end at {junction}" }
    }
  }

  @map.network.bans.add(Ban { from: @segments.id_of(from), onto: @segments.id_of(onto), at })
}

fn Reader.add_pickup(edit self, name: Str, address: Point, segment_name: Str) {
  @pickups.declare(name)
  place = @map.nearest_place(@segments.id_of(segment_name), address)
  @map.pickups.push(Pickup { name, address, place })
}

fn read_point(x: Str, y: Str) -> Point { Point { x: read_coordinate(x), y: read_coordinate(y) } }

fn read_coordinate(word: Str) -> Coordinate {
  metres = word.to_float()
    else fail BadLine { message: "expected a number of metres, but found {word}" }
  centimetres = (metres * 100.0).round().to_int(-max_coordinate, max_coordinate)
    else fail BadLine { message: "{word} is more than 10,000,000 metres from 0" }
  centimetres
}

fn read_level(word: Str) -> Int {
  word.to_int() else fail BadLine { message: "expected a whole number, but found {word}" }
}
