// Paints each village, with the roofs, trees and flags that it has made or borrowed.
import browser
import ../rules/chart { Chart, Village }
import ../rules/grid { Point, Tile }
import ../rules/town { Town }
import ./beaches
import ./pen { Pen, line, paper, placed, scatter, slab }
import ./signs { Label, Sign }
import ./sizes { font_size, plate_margin, plate_reach_down }
import ./sprites

pub fn buildings(pen: Pen, chart: Chart, town: Town) {
  village = town.village
  beaches.jetties(pen, chart, village)

  // The plots take the styles in turn. They begin with a borrowed one, so small islands show it.
  (roofs, trees) = (town.styles(:roofs), town.styles(:trees))
  var plot = 0
  for tile in chart.land.tiles_joined_to(village.home) {
    if tile == village.home {
      placed(pen, spot(tile, 0.04, 0.26), 1.4, () => sprites.house(pen, roofs[0]))
      continue
    }

    plot += 1
    side = if scatter(tile.index()) < 0.5 { -1.0 } else { 1.0 }
    size = 0.95 + 0.3 * scatter(tile.index() + 1)
    placed(
      pen,
      spot(tile, 0.2 * side, 0.0),
      size,
      () => sprites.tree(pen, trees[plot % trees.size]),
    )
    placed(
      pen,
      spot(tile, -0.1 * side, 0.26),
      0.95,
      () => sprites.house(pen, roofs[plot % roofs.size]),
    )
  }
}

fn spot(tile: Tile, x: F64, y: F64) -> Point { tile.center() + Point { x, y } }

// The mast grows to hold each flag, with the town's own on top.
pub fn flags(pen: Pen, town: Town, seconds: F64) {
  flown = town.styles(:flag)
  height = 0.75 + 0.29 * F64(flown.size)

  // Near the north edge, a tall mast shrinks to stay in the picture.
  foot = spot(town.village.home, -0.36, 0.24)
  placed(pen, foot, min(1.0, (foot.y - 0.1) / height), () => {
    line(pen, sprites.timber, 0.05, [(0.0, 0.0), (0.0, -height)])
    for i, culture in flown {
      placed(pen, Point { x: 0.03, y: 0.15 + 0.29 * F64(i) - height }, 1.0, () => {
        pen.transform(1, 0.12 * (seconds * 3.0 + F64(Int(culture))).sin_full_range(), 0, 1, 0, 0)
        sprites.flag(pen, culture)
      })
    }
  })
}

const name_font = "italic bold {font_size}px Georgia, serif"

pub fn label(pen: Pen, village: Village, called: Str) -> Label {
  pen.font = name_font
  Label { village, name: called, length: pen.measure_text(called).width / font_size }
}

// `text_height` is in tiles. A name that's wider than the sea is squeezed to fit its plate.
pub fn name_sign(pen: Pen, sign: Sign, text_height: F64) {
  pen.font = name_font
  pen.text_align = :center
  pen.text_baseline = :middle
  scale = text_height / font_size
  width = 2.0 * sign.plate.reach.x / scale
  (reach, margin) = (plate_reach_down * font_size, plate_margin * font_size)

  // The plate stops a pixel short at its foot, and the name may go a pixel into its margins.
  placed(pen, sign.plate.middle, scale, () => {
    slab(
      pen,
      "rgb(16 48 72 / 0.6)",
      -width / 2.0,
      -reach,
      width,
      2.0 * reach - 1.0,
      radius: reach - 1.0,
    )
    pen.fill_style = paper
    pen.fill_text(sign.name, 0, 0, max_width: width - (2.0 * margin - 1.0))
  })
}
