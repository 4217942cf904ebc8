import ./model
import ./network { Network }
import ./samples { Layout, short_street_with, random_town }

fn pockets_in(network: Network) -> List<Pocket> {
  roads = Roads(network)
  find_pockets(roads, Access(roads))
}

test "one reversed segment in a one-way street makes one pocket" {
  map = short_street_with([
    "segment bd B D one-way",
    "segment ed E D one-way",
    "segment ec E C one-way",
  ])
  boundary: List<Boundary> = [
    Boundary { at: 1, inside: [4], outside: [0, 1] },
    Boundary { at: 2, inside: [6], outside: [1, 2] },
  ]
  expect pockets_in(map.network)
    == [Pocket { trap: :no_way_through, segments: [4, 5, 6], boundary }]
}

test "traps that meet only on the main network are separate pockets" {
  map = short_street_with(["segment bd B D one-way", "segment eb E B one-way"])
  expect pockets_in(map.network).map(pocket => pocket.trap) == [Trap.no_exit, Trap.no_entrance]
}

test "agrees with the model" (seed: u64) {
  network = random_town(seed, each(Layout.all)).network
  expect pockets_in(network).map(pocket => (pocket.segments, pocket.boundary))
    == model.pockets(network).map(segments => (segments, model.boundary(network, segments)))
}
