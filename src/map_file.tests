import ./network { Place }

const sample = """
  # Names can be used above their own lines.
  pickup school 40 3 on high
  ban high onto bridge at B
  segment high A B two-way
  segment bridge B C one-way level 1   # over the river

  junction A 0 0
  junction B 100 0
  junction C 100.004 -50.256
  """

// Returns the message for a line that's added to the sample.
fn error_in(line: Str) -> Text {
  _ = read_map("{sample}\n{line}") catch e {
    expect e.line == 10
    return e.message
  }

  "no error"
}

test "reads each kind of line" {
  map = read_map(sample)
  expect map.junctions[2] == Junction { name: "C", position: Point { x: 100_00, y: -50_26 } }
  expect map.segment_names == ["high", "bridge"]
  expect map.network.segments == [
    Segment { from: 0, to: 1, is_one_way: false, level: 0, length: 100_00 },
    Segment { from: 1, to: 2, is_one_way: true, level: 1, length: 50_26 },
  ]
  expect map.network.bans.keys() == [Ban { from: 0, onto: 1, at: 1 }]
  (address, place) = (Point { x: 40_00, y: 3_00 }, Place { segment: 0, offset: 40_00 })
  expect map.pickups == [Pickup { name: "school", address, place }]
}

test "reads a file from Windows" {
  expect read_map("\u{feff}" + sample.replace("\n", "\r\n")) == read_map(sample)
}

test "a comment that ends with a bare carriage return doesn't hide the next line" {
  map = read_map("{sample}\n# No turning round.\rban high onto high at A")
  expect map.network.bans.has(Ban { from: 0, onto: 0, at: 0 })
}

type Ending = lf | cr_lf | cr

test "line endings change neither the map nor a mistake's line number" (endings: [Ending; 9]) {
  var text = ""
  for index, line in sample.lines() {
    // The space keeps a CR apart from the LF of an empty line.
    text.add(match endings[index] {
      :lf => " {line}\n"
      :cr_lf => " {line}\r\n"
      :cr => " {line}\r"
    })
  }

  expect read_map(text) == read_map(sample)
  expect read_map("{text}road") fails MapError { line: 10, .. }
}

test error_in {
  "road x A B"                        => "expected junction, segment, ban or pickup, but found road"
  "junction D 1"                      => "expected junction NAME X Y"
  "junction A 1 2"                    => "there's already a junction named A"
  "junction D 1 north"                => "expected a number of metres, but found north"
  "junction D nan 0"                  => "expected a number of metres, but found nan"
  "junction D -10000000 10000000"     => "no error"
  "junction D 10000000.01 0"          => "10000000.01 is more than 10,000,000 metres from 0"
  "junction D\u{1b}[2J 0 0"           => "the line has a control character"
  "segment high A C two-way"          => "there's already a segment named high"
  "segment low A D two-way"           => "there's no junction named D"
  "segment low A A two-way"           => "low starts and ends at the same junction"
  "segment low A C oneway"            => "expected one-way or two-way, but found oneway"
  "segment low A C one-way 1"         => "expected segment NAME FROM TO one-way|two-way [level N]"
  "segment low A C one-way level 0.5" => "expected a whole number, but found 0.5"
  "ban high onto low at B"            => "there's no segment named low"
  "ban high onto bridge at A"         => "bridge doesn't end at A"
  "ban high onto bridge at C"         => "high doesn't end at C"
  "pickup school 0 0 on high"         => "there's already a pickup named school"
  "pickup shop 0 0 on low"            => "there's no segment named low"
}

test "refuses a map that's empty, isn't text or is in degrees" {
  expect read_map("# nothing") fails MapError { line: none, message: "the map has no segments" }
  expect read_map([0xff]) fails MapError { line: none, message: "the map isn't UTF-8 text" }
  expect read_map(
    "junction A -0.12 51.50\njunction B -0.14 51.52\nsegment mall A B two-way"
  ) fails MapError { line: none, .. }
}

test "a damaged map is read or refused, and never panics" (position: u16, new_byte: u8?) {
  var bytes = copy sample.bytes
  index = Int(position) % bytes.size
  if new_byte is some(byte) { bytes[index] = byte } else { bytes.truncate(index) }
  _ = read_map(bytes) catch _ { return }
}
