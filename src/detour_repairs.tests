import ./findings { check }
import ./model_drives
import ./model_repairs
import ./samples { Layout, hairpin_with, random_town, usual_limits }

// Returns the length of the drive, in metres, after each repair of the one detour.
fn lengths_after(lines: [Str]) -> List<Int> {
  [shortcuts] = check(hairpin_with(lines), usual_limits).detour_repairs else panic("one detour")
  shortcuts.map(shortcut => shortcut.length / 100)
}

test "reversing one of two bridges that run the same way removes the detour" {
  expect lengths_after(["segment east S N one-way", "segment west S N one-way"]) == [120, 120]
}

test "reversing the only bridge would just move the detour to the way back" {
  expect lengths_after(["segment bridge S N one-way"]) == []
}

test "a road that crosses on another level doesn't remove a detour" {
  expect lengths_after(["junction X 100 200", "segment cut S X two-way"]) == [161]
  expect lengths_after(["junction X 100 200", "segment cut S X two-way level 1"]) == []
}

test "a pickup point stays where it is when its segment is cut or reversed" {
  // This crosses north 6 m from N, so the clinic is on the second part.
  expect lengths_after(["junction X 12 200", "segment cut S X two-way"]) == [114]

  // The stop is 90 m along the bridge, and 10 m along it once it's reversed.
  map = hairpin_with([
    "segment up S N one-way",
    "segment bridge S N one-way",
    "pickup stop 0 90 on bridge",
  ])
  trial = try_change(map.network, Access(Roads(map.network)), :reverse(4)) else panic("up is left")
  expect trial.moved(map.pickups[2].place) == Place { segment: 4, offset: 10_00 }
}

test "a ban on the opposite turn doesn't hide a repair" {
  expect lengths_after([
    "junction W -20 0",
    "segment approach W S two-way",
    "segment down W N one-way",
    "segment up S N one-way",
    "ban south onto approach at S",
  ]) == [141]
}

test "a shortcut that doesn't halve the drive isn't a repair" {
  // The drive would go from 2,080 m to about 1,300 m, which is within the limit.
  expect lengths_after(["junction X 1200 200", "segment cut S X two-way"]) == []
}

test "finds all that the model does by trying every change" (seed: u64) {
  layout = each(Layout.all)
  map = random_town(seed, layout)
  limits = layout.limits
  found = check(map, limits).detour_repairs
    .map(shortcuts => shortcuts.map(shortcut => (shortcut.change, shortcut.length)))
  pairs = model_drives.detours(map, limits.max_distance, limits.max_drive)
  expect found == pairs.map(pair => model_repairs.detour_repairs(map, limits, pair))
}
