// A chart together with the current around it, which is all that decides where a bottle goes.
import ./chart { Beach, Chart, Village }
import ./current { Current }
import ./drift
import ./grid { Point, Tile, line_stays_on_tiles }
import ./gyre { Gyre }
import ./land { Land }
import ./mesh
import ./people { People }
import ./track { Track, stays_off }

// A bottle washes up when it comes this near to an island that has a village.
pub const surf_width = 0.3

pub data Forecast { village: Village, beach: Beach, track: Track }

// The beach's number, which is none if its village has only one.
pub fn Forecast.number(self) -> Int? {
  if @village.extra_beaches.is_empty() { none } else { (try @village.beaches().find(@beach)) + 1 }
}

pub type Waters { pub readonly chart: Chart, pub readonly current: Current }
  claim @current.land == @chart.land

pub fn Waters.new(gyre: Gyre, take chart: Chart) -> Waters {
  claim result.chart == chart

  Waters { current: Current(gyre, chart.land), chart }
}

// The track of the next letter from each beach.
pub fn Waters.forecasts(self) -> List<Forecast> {
  claim result.size == @chart.beaches().size
  claim every i, forecast in result {
    (forecast.village, forecast.beach) == @chart.beaches()[i]
      and stays_off(forecast.track, @chart.land)
      and ends_at_its_fate(forecast.track, @chart)
  }

  @chart.beaches().map(((village, beach)) => Forecast {
    village,
    beach,
    track: @track(village.people, @chart.launch_point(village, beach)),
  })
}

// A letter is delivered only in its finder's surf, and lost only at the edge of the sea.
pub spec fn ends_at_its_fate(way: Track, chart: Chart) -> Bool {
  match way.fate {
    :afloat => identical(way.end().point, way.waypoints[0].point)
    :delivered(finder) => is_in_surf(chart, finder, way.end().point)
    :lost => way.end().cell.tile().is_on_rim()
  }
}

spec fn is_in_surf(chart: Chart, finder: People, point: Point) -> Bool {
  any village in chart.villages {
    village.people == finder and any tile: Tile {
      chart.land.joins(tile, village.home) and distance_from(tile, point) < 0.3
    }
  }
}

pub spec fn begins_at(way: Track, point: Point, land: Land) -> Bool {
  if drift.is_water(land, point) { identical(way.waypoints[0].point, point) }
}

pub fn Waters.track(self, sender: People, from: Point) -> Track {
  claim begins_at(result, from, @chart.land)
  claim stays_off(result, @chart.land)
  claim ends_at_its_fate(result, @chart)
  claim result.fate != :delivered(sender)

  start = drift.nearest_water(@chart.land, from)
  (first_cell, _) = mesh.locate(start)
  contour = drift.contour_at(@current, start)
  var way = Track(first_cell, start)
  if @surf_at(start) is some(finder) and finder != sender {
    way.fate = :delivered(finder)
    return way
  }

  first_exit = drift.way_out(@current, contour, first_cell, :north) else return way

  // Contours never merge, so this one either leaves the sea or comes back to where it began.
  var exit = first_exit
  loop {
    invariant stays_off(way, @chart.land) and drift.leads_to_water(exit, @chart.land)
    invariant way.end().cell == exit.cell and drift.is_on_contour(exit, @current, contour)

    // The track only grows at its end, so a lap can close on its first point.
    invariant way.fate is :afloat and identical(way.waypoints[0].point, start)

    entrance = exit.point(@current, contour)
    cell = exit.cell.toward(exit.side) else {
      way.extend(@current, way.end().cell, entrance)
      way.fate = :lost
      return way
    }

    exit = drift.way_out(@current, contour, cell, exit.side.opposite())
      else panic("what flows in flows out")
    if exit == first_exit {
      way.extend(@current, first_cell, start)
      return way
    }

    // Leaving out the ends of each crossing rounds off the bends between cells.
    far_side = exit.point(@current, contour)
    for share in [0.25, 0.75] {
      point = entrance.toward(far_side, share)
      proof line_stays_on_tiles(cell.tile(), cell.tile(), entrance, far_side, share, 2e-9)
      way.extend(@current, cell, point)
      if @surf_at(point) is some(finder) and finder != sender {
        way.fate = :delivered(finder)
        return way
      }
    }
  }
}

// Whose surf a point is in. Islands are at least a tile apart, so it's never in two.
fn Waters.surf_at(self, point: Point) -> People? {
  claim if result is some(finder) { is_in_surf(@chart, finder, point) }

  for x in [-surf_width, surf_width] {
    for y in [-surf_width, surf_width] {
      tile = (point + Point { x, y }).tile() else continue
      if @chart.land.has(tile) and distance_from(tile, point) < surf_width {
        return @chart.village_at(tile)?.people
      }
    }
  }

  none
}

fn distance_from(tile: Tile, point: Point) -> F64 {
  // `is_in_surf` relies on this function, so it mustn't call a tile near that's far away.
  claim if result < 0.3 and point.x.abs() <= 100.0 and point.y.abs() <= 100.0 {
    -0.301 < point.x - F64(tile.x) < 1.301 and -0.301 < point.y - F64(tile.y) < 1.301
  }

  offset = point - tile.center()
  gap = Point { x: max(offset.x.abs() - 0.5, 0.0), y: max(offset.y.abs() - 0.5, 0.0) }
  proof short_gap_has_short_sides(gap)
  gap.length()
}

proof fn short_gap_has_short_sides(gap: Point) {
  claim if 0.0 <= gap.x <= 200.0 and 0.0 <= gap.y <= 200.0 and gap.length() < 0.3 {
    gap.x < 0.3005 and gap.y < 0.3005
  }
}
