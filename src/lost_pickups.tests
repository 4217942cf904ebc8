import ./samples { short_street_with }

fn lost_names(lines: [Str], earlier_lines: [Str]) -> List<Text> {
  find_lost_pickups(short_street_with(lines), short_street_with(earlier_lines))
    .map(lost => lost.name)
}

test "a point is lost once it's over 25 m further from its segment than it was" {
  earlier: List<Str> = ["pickup shop 50 40 on ab"]
  kept = each("50 -65 on ab", "165 0 on ab", "50 0 on ab", "350 65 on gh")
  expect lost_names(["pickup shop {kept}"], earlier).is_empty()
  moved = each("50 -65.01 on ab", "165.01 0 on ab", "50 40 on cg")
  expect lost_names(["pickup shop {moved}"], earlier) == ["shop"]
}

test "a point is lost if its segment moves away from it" {
  shop = "pickup shop 100 100 on s"
  expect lost_names(["segment s B E two-way", shop], ["segment s B D two-way", shop]) == ["shop"]
}

test "a renamed point is lost, and lost points come in the earlier map's order" {
  expect lost_names(
    ["pickup inn 0 0 on gh", "pickup store 50 0 on ab"],
    ["pickup shop 50 0 on ab", "pickup inn 0 0 on ab"],
  ) == ["shop", "inn"]
}
