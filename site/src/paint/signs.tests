import ../rules/helpers { at, open_sea_with }
import ../rules/level { Level }
import ../rules/limits { Limits }
import ../rules/waters { Waters }

// A letter is a little over half as wide as it's tall.
pub fn labels_of(chart: Chart) -> List<Label> {
  chart.villages.map(village => {
    name = village.people.original_name()
    Label { village, name, length: 0.56 * F64(name.size) }
  })
}

// How near a plate's edge comes to the nearest point of any track.
fn clearance(plate: Patch, forecasts: [Forecast]) -> F64 {
  gaps = forecasts.flat_map(forecast => {
    forecast.track.waypoints.map(waypoint => {
      offset = waypoint.point - plate.middle
      max(offset.x.abs() - plate.reach.x, offset.y.abs() - plate.reach.y)
    })
  })

  gaps.min() else panic("there's a track")
}

test "on every new sea, large or on a phone, each name is clear of the tracks" {
  level = Level.all[each(0..Level.all.size)]
  forecasts = Waters(level.gyre, level.first_chart()).forecasts()
  signs = laid_out(level.first_chart(), labels_of(level.first_chart()), forecasts, each(0.36, 0.67))
  expect signs.size == forecasts.size
  for sign in signs { expect clearance(sign.plate, forecasts) > 0.1 }
}

test "a name stays south of its island until a track comes that way" {
  for (chart, is_south) in [(open_sea_with([]), true), (open_sea_with([at(16, 7)]), false)] {
    forecasts = Waters(:single, chart).forecasts()
    plate = laid_out(chart, labels_of(chart), forecasts, 0.36)[0].plate
    expect (plate.middle.distance_to(Point { x: 16.5, y: 7.8 }) < 0.01) == is_south
    expect clearance(plate, forecasts) > 0.1
  }
}

test "however long a name is, its plate lies within the sea" (lengths: [u8; 4]) {
  chart = open_sea_with([])
  labels = List.filled_by(4, i => Label { ..labels_of(chart)[i], length: F64(lengths[i]) })
  for sign in laid_out(chart, labels, Waters(:single, chart).forecasts(), 0.67) {
    for corner in [sign.plate.middle - sign.plate.reach, sign.plate.middle + sign.plate.reach] {
      expect corner.distance_to(corner.kept_inside(0.0, 0.0)) < 1e-9
    }
  }
}

test "large or on a phone, the names on a new open sea move clear of the sites and the tracks" {
  chart = open_sea_with([])
  sites = Limits(:open_sea).beach_sites(chart)
  forecasts = Waters(:single, chart).forecasts()
  for sign in laid_out(chart, labels_of(chart), forecasts, each(0.36, 0.67), sites: sites) {
    for tile in sites {
      gap = tile.center() - sign.plate.middle
      expect max(gap.x.abs() - sign.plate.reach.x, gap.y.abs() - sign.plate.reach.y) >= 0.4
    }

    expect clearance(sign.plate, forecasts) > 0.1
  }
}

test "four long names on a phone cover sites sooner than each other" {
  chart = open_sea_with([])
  labels = labels_of(chart).map(label => Label { ..label, length: 18.0 })
  laid = laid_out(chart, labels, Waters(:single, chart).forecasts(), 0.67, sites: grid.all_tiles)
  for sign in laid {
    expect laid.count(other => other.plate.overlaps(sign.plate)) == 1
  }
}
