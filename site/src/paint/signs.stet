// Finds a place for each village's name, near its island and clear of the tracks and sites.
import ../rules/chart { Chart, Village }
import ../rules/grid { Direction, Point, Tile }
import ../rules/waters { Forecast }
import ./sizes { badge_reach, plate_margin, plate_reach_down, site_reach }

// A name's plate, or something that one shouldn't cover. `reach` is from its middle to a corner.
pub data Patch { middle: Point, reach: Point }

// A village's name, and how wide it's written, as a multiple of its height.
pub data Label { village: Village, name: Text, length: F64 }

pub data Sign { name: Text, plate: Patch }

fn square(middle: Point, reach: F64) -> Patch {
  Patch { middle, reach: Point { x: reach, y: reach } }
}

pub fn Patch.overlaps(self, other: Patch) -> Bool {
  (gap, reach) = (@middle - other.middle, @reach + other.reach)
  gap.x.abs() < reach.x and gap.y.abs() < reach.y
}

fn Patch.covers_any(self, others: [Patch]) -> Bool { others.any(other => @overlaps(other)) }

fn Patch.covered(self, others: [Patch]) -> Int { others.count(other => @overlaps(other)) }

pub fn site_patch(site: Tile) -> Patch { square(site.center(), site_reach) }

// `text_height` is in tiles. Where nowhere is clear, a name goes where it covers least.
pub fn laid_out(
  chart: Chart,
  labels: [Label],
  forecasts: [Forecast],
  text_height: F64,
  sites: [Tile] = [],
) -> List<Sign> {
  site_patches = sites.map(site_patch)
  dots = forecasts.flat_map(forecast => forecast.track.waypoints.map(at => square(at.point, 0.15)))
  var solids = chart.land.tiles().map(tile => square(tile.center(), 0.5))
  for forecast in forecasts {
    solids.push(square(forecast.track.end().point, 0.3))
    if forecast.number() is none { continue }
    solids.push(square(forecast.track.waypoints[0].point, badge_reach * text_height))
  }

  var signs = List<Sign>()
  for label in labels {
    plate = clearest(plates_for(chart, label, text_height), signs, solids, site_patches, dots)
    signs.push(Sign { name: label.name, plate })
  }

  signs
}

fn clearest(
  choices: [Patch],
  signs: [Sign],
  solids: [Patch],
  sites: [Patch],
  dots: [Patch],
) -> Patch {
  // This runs at each step of a drag, and most names find a clear place in a few tries.
  plates = signs.map(sign => sign.plate)
  for choice in choices {
    if choice.covers_any(plates) or choice.covers_any(solids) or choice.covers_any(sites) {
      continue
    }

    if not choice.covers_any(dots) { return choice }
  }

  least = choices.min_by(choice => {
    (choice.covered(plates), choice.covered(solids), choice.covered(sites), choice.covered(dots))
  })

  least else panic("there's always a choice")
}

// The best comes first, and is due south of the island.
fn plates_for(chart: Chart, label: Label, text_height: F64) -> List<Patch> {
  // The plate is never wider than the sea.
  reach = Point {
    x: min((label.length / 2.0 + plate_margin) * text_height, grid.middle.x),
    y: plate_reach_down * text_height,
  }

  var plates = List<Patch>()
  for side in [Direction.south, :north, :west, :east] {
    coast = chart.land.coast_toward(label.village.home, side).center()
    out = if side.x == 0 { 1.3 } else { 0.8 + reach.x }
    for aside in [0.0, 0.6, -0.6, 1.2, -1.2] {
      for further in [0.0, -0.3, 0.4, 0.8] {
        middle = coast + side.step() * (out + further) + side.turned().step() * aside
        plates.push(Patch { middle: middle.kept_inside(reach.x, text_height), reach })
      }
    }
  }

  plates
}
