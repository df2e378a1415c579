// Paints the sea and the land.
import browser
import ../rules/chart { Chart }
import ../rules/current { Current }
import ../rules/grid { Point, Tile }
import ../rules/gyre
import ../rules/mesh
import ../rules/waters { surf_width }
import ./coastline { Shore }
import ./pen { Pen, fill, placed, polygon, scatter, stroke }

// The faster the water, the paler it is. There's a pixel for each cell, which stretching blends.
pub fn sea(pen: Pen, current: Current) {
  swatch = OffscreenCanvas(mesh.columns, mesh.rows)
  brush = swatch.get_context("2d") else return
  for y in 0..mesh.rows {
    for x in 0..mesh.columns {
      point = Point { x: F64(x) + 0.5, y: F64(y) + 0.5 } / F64(mesh.cells_per_tile)
      pace = current.velocity_at(point).length() / gyre.open_water_speed
      brush.fill_style = water_color(if current.land.covers(point) { 1.2 } else { min(pace, 2.4) })
      brush.fill_rect(x, y, 1, 1)
    }
  }

  pen.image_smoothing_quality = :high
  pen.draw_image(swatch, 0, 0, grid.columns, grid.rows)
}

fn water_color(pace: F64) -> Text { "hsl({207.0 - 13.0 * pace} 62% {29.0 + 12.0 * pace}%)" }

pub fn land(pen: Pen, chart: Chart) {
  coasts = coastline.coastlines(chart.land)
  green_islands(pen, coasts.filter(coast => chart.village_at(coast[0].tile) is not none))
  bare_rocks(pen, coasts.filter(coast => chart.village_at(coast[0].tile) is none))
  for tile in chart.land.tiles() {
    if chart.village_at(tile) is none { crag(pen, tile) }
  }
}

fn green_islands(pen: Pen, coasts: [List<Shore>]) {
  outline(pen, coasts, -0.07, 0.1)
  stroke(pen, "rgb(150 240 225 / 0.14)", surf_width * 3.6)
  stroke(pen, "rgb(160 245 228 / 0.45)", surf_width * 2.2)
  stroke(pen, "rgb(255 255 255 / 0.85)", 0.14)
  fill(pen, "#f5e0a9")
  outline(pen, coasts, 0.07, 0.16)
  stroke(pen, "#cfd686", 0.07)
  fill(pen, "#93c470")
}

fn bare_rocks(pen: Pen, coasts: [List<Shore>]) {
  outline(pen, coasts, -0.04, 0.08)
  stroke(pen, "rgb(255 255 255 / 0.6)", 0.12)
  fill(pen, "#8b8c92")
  outline(pen, coasts, 0.06, 0.1)
  fill(pen, "#aaa9a6")
}

fn crag(pen: Pen, tile: Tile) {
  placed(pen, tile.center(), 0.8 + 0.4 * scatter(tile.index()), () => {
    polygon(pen, "#dcd8cf", [
      (-0.28, 0.16), (-0.08, -0.26), (0.06, -0.08), (0.13, -0.14), (0.28, 0.16),
    ])
    polygon(pen, "#797b85", [
      (-0.02, 0.16), (-0.08, -0.26), (0.06, -0.08), (0.13, -0.14), (0.28, 0.16),
    ])
  })
}

// Makes the pen's path a curve inside each coast, which wanders up to `wobble` further inland.
fn outline(pen: Pen, coasts: [List<Shore>], inset: F64, wobble: F64) {
  pen.begin_path()
  for coast in coasts {
    corners = softened(List.filled_by(coast.size, i => {
      seed = coast[i].tile.index() * 4 + Int(coast[i].side)
      coast[i].corner(coast[(i + 1) % coast.size], inset + wobble * scatter(seed))
    }))

    start = corners[corners.size - 1].toward(corners[0], 0.5)
    pen.move_to(start.x, start.y)
    for i, corner in corners {
      end = corner.toward(corners[(i + 1) % corners.size], 0.5)
      pen.quadratic_curve_to(corner.x, corner.y, end.x, end.y)
    }
  }
}

// Pulls each corner of a loop a little toward its neighbors.
fn softened(corners: [Point]) -> List<Point> {
  List.filled_by(corners.size, i => {
    before = corners[(i + corners.size - 1) % corners.size]
    corners[i].toward(before.toward(corners[(i + 1) % corners.size], 0.5), 0.2)
  })
}
