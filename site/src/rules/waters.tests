import ./helpers { at, block, coralie, limone, neighbors }
import ./ledger { Fate }
import ./level { Level }

fn fates(chart: Chart) -> List<Fate> {
  Waters(:single, chart).forecasts().map(forecast => forecast.track.fate)
}

test "islands on one current reach each other, unless a beach faces away from it" {
  expect fates(neighbors(:north, :south)) == [:delivered(limone), :delivered(coralie)]
  expect fates(neighbors(:east, :south)) == [:afloat, :delivered(coralie)]
}

test "a bottle washes up as soon as it's within 0.3 of a tile of another village's coast" {
  waypoints = Waters(:single, neighbors(:north, :south)).forecasts()[0].track.waypoints

  // Limone's island is a square of two tiles, whose middle is at (18, 8).
  gaps = waypoints.map(waypoint => {
    (x, y) = ((waypoint.point.x - 18.0).abs(), (waypoint.point.y - 8.0).abs())
    max(x - 1.0, 0.0).hypot(max(y - 1.0, 0.0))
  })

  expect gaps.find_where(gap => gap < 0.3) == gaps.size - 1
}

type Tenths = Int where 0 <= it < 10

// A letter sets off from the middle of a tile, but an edit can find it anywhere.
test "on every sea, a bottle goes to the first other village whose shore it nears" (
  places: [(Tile, Tenths, Tenths); 4],
) {
  set_time_limit(2m)
  starts = [places[0].0.center()] + places.map(((tile, across, down)) => {
    Point { x: F64(tile.x * 10 + across) + 0.5, y: F64(tile.y * 10 + down) + 0.5 } / 10.0
  })

  for waters in first_waters {
    sender = waters.chart.villages[0].people
    shores = waters.chart.villages[1..].flat_map(village => {
      waters.chart.land.tiles_joined_to(village.home).map(tile => (village.people, tile))
    })

    for way in starts.map(start => waters.track(sender, start)) {
      for i, point in points_of(way) {
        finder =
          shores.first_where(shore => gap_between(shore.1, point) < 0.3).map(shore => shore.0)
        if i == way.waypoints.size - 1 and way.fate is :delivered(to) {
          expect finder == to
        } else {
          expect finder is none
        }
      }
    }
  }
}

const first_waters = Level.all.map(level => Waters(level.gyre, level.first_chart()))

fn gap_between(tile: Tile, point: Point) -> F64 {
  (west, north) = (F64(tile.x), F64(tile.y))
  (point.x - point.x.clamp(west, west + 1.0)).hypot(point.y - point.y.clamp(north, north + 1.0))
}

test "a bare island catches nothing" {
  var chart = Chart(neighbors(:north, :south).land)
  chart.add_village(coralie, at(5, 7), :north)
  expect fates(chart) == [:afloat]
}

fn among(rocks: [Tile], gyre: Gyre = :single) -> Waters {
  Waters(gyre, Chart(Land.from_tiles(rocks)))
}

fn points_of(way: Track) -> List<Point> { way.waypoints.map(waypoint => waypoint.point) }

test "in the open sea a bottle goes once round an ellipse, or over the edge" {
  lap = among([]).track(coralie, Point { x: 12.0, y: 3.0 })
  expect lap.fate is :afloat and lap.end().point == Point { x: 12.0, y: 3.0 }
  for point in points_of(lap) {
    expect ((point.x - 12.0) * 0.86).hypot((point.y - 8.0) * 1.14).is_near(5.7, 0.02)
  }

  // By calculus, a lap takes 2π √(5.7² + 2²) / (0.86 × 1.14 × 2.2) seconds.
  expect lap.end().seconds.is_near(17.6, 0.1)
  expect lap.point_at(4.4).distance_to(Point { x: 18.63, y: 8.0 }) < 0.1
  expect among([]).track(coralie, Point { x: 1.0, y: 8.0 }).fate is :lost
}

test "a bottle goes round a wall" {
  points = points_of(among(block(12, 2, 1, 4)).track(coralie, Point { x: 8.5, y: 4.5 }))
  past = points.first_where(point => point.x > 12.5) else panic("it never got past")
  expect past.y < 2.0 or past.y > 6.0
}

test "a bottle that hugs a corner still closes its lap" {
  points = points_of(among([at(14, 4), at(15, 2), at(15, 1)]).track(coralie, at(14, 1).center()))
  expect points.size > 1 and points.first() == points.last()
}

test "among any rocks a bottle keeps to its current, cuts no corner and never sticks" (
  tiles: List<Tile>,
  start: Tile,
  gyre: Gyre,
) {
  waters = among(tiles.filter(tile => not tile.is_on_rim()), gyre: gyre)
  way = waters.track(coralie, start.center())
  (points, end) = (points_of(way), way.end().point)
  is_on_edge = [0.0, 24.0].has(end.x) or [0.0, 16.0].has(end.y)
  expect points.size > 1
  expect if way.fate is :lost { is_on_edge } else { end == points[0] }
  for i in 1..points.size {
    (from, to) = (points[i - 1], points[i])
    expect from.distance_to(to) < 1.0
    expect [0.0, 0.25, 0.5, 0.75].all(share => not waters.chart.land.covers(from.toward(to, share)))
  }

  // A track crosses each cell in a straight line, so it's the cells that keep to one contour.
  height = waters.current.height_at(points[0])
  for waypoint in way.waypoints {
    corners = grid.Direction.all.map(side => waters.current.heights_along(waypoint.cell, side).0)
    expect corners.any(corner => corner <= height) and corners.any(corner => corner >= height)
    expect mesh.locate(waypoint.point).0 == waypoint.cell
  }
}

test "among any rocks a bottle drifts at least half a tile a second" (
  tiles: List<Tile>,
  start: Tile,
  gyre: Gyre,
) {
  way = among(tiles.filter(tile => not tile.is_on_rim()), gyre: gyre).track(coralie, start.center())
  for i in 1..way.waypoints.size {
    (from, to) = (way.waypoints[i - 1], way.waypoints[i])
    expect from.point.distance_to(to.point) >= 0.5 * (to.seconds - from.seconds) - 1e-9
  }
}

// A save can put a bottle anywhere, such as on a corner, a coast or the very edge of the sea.
type QuarterAcross = Int where 0 <= it <= 96
type QuarterDown = Int where 0 <= it <= 64

test "a track ends, and its times run forward, wherever it starts" (
  tiles: List<Tile>,
  starts: List<(QuarterAcross, QuarterDown)>,
  gyre: Gyre,
) {
  set_time_limit(2m)
  waters = among(tiles.filter(tile => not tile.is_on_rim()), gyre: gyre)
  for start in starts {
    way = waters.track(coralie, Point { x: F64(start.0), y: F64(start.1) } / 4.0)
    times = way.waypoints.map(waypoint => waypoint.seconds)
    expect times[0] == 0.0 and way.end().seconds < 1000.0
    for i in 1..times.size { expect times[i - 1] <= times[i] }
  }
}
