import ./rules/chart { Village }
import ./rules/grid { Tile }
import ./rules/helpers { Nudge, at, coralie, iris, limone, open_sea_with, track_in_lagoon }
import ./rules/people { People }
import ./rules/waters { Waters }

fn forecast_in(pool: Tile, x: Nudge, y: Nudge) -> Forecast {
  Forecast {
    village: Village { people: coralie, home: pool, facing: :east },
    beach: :first,
    track: track_in_lagoon(pool, x, y),
  }
}

fn what_is_seen(way: Track) -> Text {
  if way.fate is :lost { return "go over the edge" }
  start = way.point_at(0.0)
  reach = way.waypoints.map(waypoint => way.point_at(waypoint.seconds).distance_to(start)).max()
  if (reach else 0.0) >= 0.25 { "circle and reach nobody" } else { "lie still by the beach" }
}

test "the words for a track, and for a change to it, say what its bottle is seen to do" (
  now: (Tile, Nudge, Nudge),
  next: (Tile, Nudge, Nudge),
) {
  (before, after) = (forecast_in(now.0, now.1, now.2), forecast_in(next.0, next.1, next.2))
  seen = what_is_seen(after.track)
  expect outcome(after.track, Names()) == seen
  is_news = seen != what_is_seen(before.track)
  expect changes([before], [after], Names())
    == if is_news { "Coralie's letters would {seen}." } else { "" }
}

fn preview_of(beaches: [Tile], tool: Tool, tile: Tile, names: Names = Names()) -> Text {
  chart = open_sea_with(beaches)
  edited = tool.used_on(copy chart, tile)
  changes(Waters(:single, chart).forecasts(), Waters(:single, edited).forecasts(), names)
}

test "a preview calls each beach by the number that it has now" {
  (south, north) = (at(16, 7), at(17, 3))
  expect preview_of([], :add_beach, north) == "Letters from here would wash up on Limone."
  expect preview_of([south, north], :add_beach, south) == "Coralie would lose beach 2."
  expect preview_of([south, north], :dig, at(16, 6)) == "Coralie would lose beach 2."
  expect preview_of([south, north], :raise, at(14, 6))
    == [
      "Coralie's letters from beach 1 would circle and reach nobody.",
      "Coralie's letters from beach 3 would circle and reach nobody.",
      "Limone's letters would circle and reach nobody.",
    ].join(" ")
  expect preview_of([north], :turn_beach, at(16, 5))
    == "Coralie's letters from beach 1 would circle and reach nobody."
}

test "a preview uses the names that were given" {
  var names = Names()
  names.rename(coralie, "Home")
  names.rename(limone, "Ben")
  north = at(17, 3)
  expect preview_of([], :add_beach, north, names: names)
    == "Letters from here would wash up on Ben."
  expect preview_of([north], :add_beach, north, names: names) == "Home would lose beach 2."
  expect preview_of([], :turn_beach, at(4, 6), names: names)
    == "Ben's letters would circle and reach nobody."
}

test "a preview tells of letters that would go to another village of the same name" {
  var names = Names()
  for people in [limone, iris] { names.rename(people, "Ben") }
  now = Waters(:single, open_sea_with([])).forecasts()[0]
  var next = copy now
  next.track.fate = :delivered(iris)
  expect changes([now], [next], names) == "Coralie's letters would wash up on Ben."
}

test "a puzzle's instructions call each village by its name, even if that was another's" {
  expect brief(:anybody_there, Names()).starts_with("Coralie has nobody to write to.")
  expect brief(:edge_of_the_world, Names())
    == "Everything that Emberly writes goes over the edge. Bend the current inward, so that it reaches Verdita."

  var names = Names()
  names.rename(People { number: 10 }, "Saffron")
  expect brief(:no_reply, names).starts_with("Saffron gets every letter")
  expect brief(:no_reply, names).contains("right past Saffron.")
  names.rename(People { number: 9 }, "Dad")
  expect brief(:no_reply, names)
    == "Saffron gets every letter, but its answers drift right past Dad. One rock could change that."
}

test "a preview begins by saying that a village would leave, just when digging removes it" {
  var chart = open_sea_with([at(17, 3), at(13, 10)]), names = Names()
  names.rename(iris, "Mum")
  for tile in chart.land.tiles() {
    (villages, before) = (copy chart.villages, Waters(:single, chart).forecasts())
    chart.dig(tile)
    said = changes(before, Waters(:single, chart).forecasts(), names)
    if villages.first_where(was => chart.villages.all(now => now.people != was.people))
        is some(gone) {
      expect said.starts_with("{names.shown(gone.people)} would leave the sea.")
    }

    expect said.split_text("leave").size - 1 == villages.size - chart.villages.size
  }

  expect chart.villages.is_empty()
}
