// Paints the beaches: their jetties, their numbers, and the sites where another could go.
import browser
import ../rules/chart { Chart, Village }
import ../rules/grid { Point, Tile }
import ../rules/waters { Forecast }
import ./pen { Pen, disc, ink, line, paper, placed, slab }
import ./signs { Sign }
import ./sizes { badge_reach, font_size, site_reach }
import ./sprites

pub fn jetties(pen: Pen, chart: Chart, village: Village) {
  points = village.beaches().map(beach => chart.launch_point(village, beach))
  for i, beach in village.beaches() {
    facing = match beach {
      :first => village.facing
      :extra(tile) => village.shore_from(chart.land, tile)?.opposite() else panic("it has a shore")
    }

    placed(pen, points[i] - facing.step(), 1.0, () => {
      pen.rotate(facing.step().angle())
      pen.translate(0, 0.34 * place_in_row(points, i))
      sprites.jetty(pen, village.people.culture())
    })
  }
}

// A first beach can launch from another's tile. They then stand in a row, whose middle is at zero.
fn place_in_row(points: [Point], i: Int) -> F64 {
  ahead = points[..i].count(point => point == points[i])
  F64(ahead) - F64(points.count(point => point == points[i]) - 1) / 2.0
}

// `text_height` is in tiles.
pub fn numbers(pen: Pen, forecasts: [Forecast], text_height: F64) {
  numbered = forecasts.filter_map(forecast => {
    some((try forecast.number(), forecast.village.people, forecast.track.waypoints[0].point))
  })

  points = numbered.map(badge => badge.2)
  reach = badge_reach * text_height
  pen.font = "bold {font_size}px sans-serif"
  pen.text_align = :center
  pen.text_baseline = :middle
  for i, (number, people, point) in numbered {
    at = point + Point { x: 2.0 * reach * place_in_row(points, i) }
    placed(pen, at.kept_inside(reach, reach), text_height / font_size, () => {
      disc(pen, people.culture().color, 0.0, 0.0, badge_reach * font_size)
      disc(pen, paper, 0.0, 0.0, 10.0)
      pen.fill_style = ink
      pen.fill_text("{number}", 0, 1.5)
    })
  }
}

// Each is a square with a plus on it, cut away round any name that had no other place.
pub fn sites(pen: Pen, tiles: [Tile], name_signs: [Sign]) {
  for tile in tiles {
    placed(pen, tile.center(), 1.0, () => {
      for sign in name_signs {
        if not sign.plate.overlaps(signs.site_patch(tile)) { continue }
        (corner, size) =
          (sign.plate.middle - sign.plate.reach - tile.center(), sign.plate.reach * 2.0)
        pen.begin_path()
        pen.rect(-0.5, -0.5, 1.0, 1.0)
        pen.rect(corner.x, corner.y, size.x, size.y)
        pen.clip(fill_rule: :evenodd)
      }

      side = 2.0 * site_reach
      slab(pen, "rgb(245 224 169 / 0.35)", -site_reach, -site_reach, side, side, radius: 0.2)
      line(pen, paper, 0.06, [(-0.13, 0.0), (0.13, 0.0)])
      line(pen, paper, 0.06, [(0.0, -0.13), (0.0, 0.13)])
    })
  }
}
