import ./model
import ./network { Network }
import ./samples { Layout, short_street_with, random_town }

fn verdicts(network: Network) -> List<Text> {
  access = Access(Roads(network))
  List.filled_by(network.segments.size, segment => {
    if access.is_trapped(segment) { access.trap([segment]).label } else { "fine" }
  })
}

// Returns the verdicts on the segments that the lines add to the short street.
fn added(lines: [Str]) -> Text { verdicts(short_street_with(lines).network)[4..].join(", ") }

test "one-way streets are respected" {
  expect added(["segment bd B D two-way"]) == "fine"
  expect added(["segment bd B D one-way"]) == "no exit"
  expect added(["segment db D B one-way"]) == "no entrance"
  expect added(["segment de D E two-way"]) == "no entrance or exit"
  expect added(["segment bd B D one-way", "segment dc D C one-way"]) == "fine, fine"
}

test "a ban applies to one turn, in one direction" {
  stub = "segment bd B D two-way"
  expect added([stub, "ban ab onto bd at B"]) == "fine"
  expect added([stub, "ban ab onto bd at B", "ban bc onto bd at B"]) == "no entrance"
  expect added([stub, "ban bd onto ab at B", "ban bd onto bc at B"]) == "no exit"
}

test "a car turns round only at a dead end, and not if that's banned" {
  expect added(["segment bd B D two-way", "ban bd onto bd at D"]) == "no way through"
  expect added(["segment bd B D two-way", "segment de D E one-way"]) == "no way through, no exit"
}

test "the main network is the largest circuit, or else the first, and there may be none" {
  stub = short_street_with(["segment de D E one-way"]).network
  expect verdicts(Network { ..stub, segments: [stub.segments[4]] }) == ["no entrance or exit"]
  expect verdicts(Network { ..stub, segments: [stub.segments[0], stub.segments[2]] })
    == ["fine", "no entrance or exit"]
  expect verdicts(Network { ..stub, segments: [0, 2, 3].map(id => stub.segments[id]) })
    == ["no entrance or exit", "fine", "fine"]
}

test "agrees with the model" (seed: u64) {
  network = random_town(seed, each(Layout.all)).network
  expect verdicts(network) == model.verdicts(network)
}
