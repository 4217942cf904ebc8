import ./model { Move }
import ./model_drives
import ./roads { end_of, start_of }
import ./samples { Layout, short_street_with, random_town }

// Returns the drive from pickup point p to pickup point q.
fn drive(lines: [Str]) -> Text {
  map = short_street_with(lines)
  roads = Roads(map.network)
  var router = Router(roads)
  route = router.shortest(map.pickups[0].place, map.pickups[1].place) else return "none"
  "{route.length / 100} {route.lanes.map(lane => map.segment_names[segment_of(lane)]).join(" ")}"
}

test "a car sets off in whichever direction is shorter" {
  expect drive(["pickup p 170 0 on bc", "pickup q 120 0 on bc"]) == "50 bc"
  expect drive(["pickup p 170 0 on bc", "pickup q 20 0 on ab"]) == "150 bc ab"
}

test "a car goes round the block to get behind itself on a one-way street" {
  expect drive([
    "segment bd B D one-way",
    "segment de D E one-way",
    "segment ec E C one-way",
    "pickup p 160 100 on de",
    "pickup q 150 100 on de",
  ]) == "390 de ec bc bd de"
}

test "a car drives on to a dead end to get round a banned turn" {
  lines: List<Str> = ["segment bd B D two-way", "pickup p 110 0 on bc", "pickup q 100 10 on bd"]
  expect drive(lines) == "20 bc bd"
  expect drive(lines + ["ban bc onto bd at B"]) == "220 bc ab ab bd"
  expect drive(lines + ["ban bc onto bd at B", "ban ab onto bd at B"]) == "none"
}

test "a way round is taken if rounding makes it shorter than the straight way" {
  map = short_street_with([
    "junction X 2 2",
    "junction Y 5 5",
    "segment straight A Y two-way",
    "segment first A X two-way",
    "segment second X Y two-way",
    "pickup p 0 0 on straight",
    "pickup q 5 5 on straight",
  ])
  (roads, from, to) = (Roads(map.network), map.pickups[0].place, map.pickups[1].place)
  var router = Router(roads)
  expect router.shortest(from, to)?.length == model_drives.drive(map.network, from, to)
  expect router.shortest(from, to)?.length == 7_06
}

test "every route is legal, and as short as the model's" (seed: u64) {
  map = random_town(seed, each(Layout.all))
  network = map.network
  roads = Roads(network)
  var router = Router(roads)
  for from in map.pickups {
    for to in map.pickups {
      found = router.shortest(from.place, to.place)
      expect found?.length == model_drives.drive(network, from.place, to.place)
      route = found else continue
      moves = route.lanes.map(lane => {
        Move { segment: segment_of(lane), from: start_of(network, lane), to: end_of(network, lane) }
      })

      expect moves[0].segment == from.place.segment and moves.last()?.segment == to.place.segment
      for index, move in moves {
        expect model.moves(network).has(move)
        expect index == 0 or model.may_follow(network, moves[index - 1], move)
      }
    }
  }
}

test "the check on a route refuses one that breaks a sign, or has the wrong ends or length" {
  map = short_street_with(["segment db D B one-way", "ban ab onto bc at B"])
  roads = Roads(map.network)
  [on_ab, on_bc, on_db] =
    [0, 1, 4].map(segment => Place { segment, offset: 10_00 }) else panic("there are three")
  expect can_drive(roads, on_bc, on_ab, Route { length: 100_00, lanes: [3, 1] })
  expect not can_drive(roads, on_bc, on_ab, Route { length: 99_99, lanes: [3, 1] })
  expect not can_drive(roads, on_bc, on_db, Route { length: 100_00, lanes: [3, 1] })
  expect not can_drive(roads, on_ab, on_bc, Route { length: 100_00, lanes: [0, 2] })
  expect not can_drive(roads, on_ab, on_db, Route { length: 180_00, lanes: [0, 9] })
  expect not can_drive(roads, on_db, on_db, Route { length: 0, lanes: [9] })
}
