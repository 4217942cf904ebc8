import ./model_drives
import ./samples { Layout, hairpin_with, random_town }

fn detours_in(
  map: StreetMap,
  max_distance: Int = 150_00,
  max_drive: Int = 1500_00,
) -> List<Detour> {
  roads = Roads(map.network)
  find_detours(map, roads, Access(roads), max_distance, max_drive)
}

fn pairs_in(lines: [Str]) -> Text {
  detours_in(hairpin_with(lines)).map(detour => "{detour.from.name} {detour.to.name}").join(", ")
}

test "a pair is reported once, in its longer direction" {
  expect pairs_in([]) == "school clinic"
  expect pairs_in(["segment bridge S N one-way"]) == "clinic school"
  expect pairs_in(["segment bridge N S one-way"]) == "school clinic"
  expect pairs_in(["segment bridge N S two-way"]) == ""
}

test "the longest detour comes first" {
  expect pairs_in(["pickup farm 0 100 on north"]) == "school farm, school clinic"
}

test "a trapped pickup point isn't part of a detour" {
  expect pairs_in(["junction X 0 -50", "segment stub S X one-way", "pickup farm 0 -5 on stub"])
    == ""
}

test "reports the same pairs as trying them all in the model" (seed: u64) {
  layout = each(Layout.all)
  map = random_town(seed, layout)
  (max_distance, max_drive) = if layout is :blocks {
    (150_00, 200_00)
  } else {
    (layout.limits.max_distance, layout.limits.max_drive)
  }

  found = detours_in(map, max_distance, max_drive).map(detour => model_drives.Pair {
    from: detour.from,
    to: detour.to,
    distance: detour.distance,
    there: detour.drives.there,
    back: detour.drives.back,
  })

  expect found == model_drives.detours(map, max_distance, max_drive)
}

test "the signs that are named are all that close a shortest way" (seed: u64) {
  layout = each(Layout.all)
  map = random_town(seed, layout)
  max_drive = layout.limits.max_drive
  for detour in detours_in(map, layout.limits.max_distance, max_drive) {
    (from, to) = (detour.from.place, detour.to.place)
    shortest = model_drives.drive(model_drives.without_signs(map.network), from, to)
      else panic("there's a way")
    if shortest > max_drive {
      expect detour.obstacles.is_empty()
    } else {
      expect model_drives.drive_breaking(map.network, from, to, detour.obstacles) == shortest
    }
  }
}
