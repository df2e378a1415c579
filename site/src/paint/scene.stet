// Puts the picture together, in two layers: the scenery stands still, and the traffic moves. Each
// is painted from the bottom up.
import browser
import ../rules/grid { Tile }
import ../rules/ocean { Ocean }
import ../rules/town { Town }
import ../rules/waters { Forecast, Waters }
import ./beaches
import ./pen { Pen, paper, slab, stroke }
import ./post
import ./ripples { Ripples }
import ./signs { Sign }
import ./splashes { Splash }
import ./terrain
import ./towns

pub fn scenery(pen: Pen, waters: Waters, settled: [Town], spent_tiles: [Tile]) {
  terrain.sea(pen, waters.current)
  terrain.land(pen, waters.chart)
  for town in settled { towns.buildings(pen, waters.chart, town) }
  pegs(pen, spent_tiles)
}

// What one frame of the traffic shows. `text_height` is in tiles.
pub data Frame {
  ocean: read Ocean,
  foam: read Ripples,
  settled: [Town],
  name_signs: [Sign],
  sites: [Tile],
  cursor: Tile?,
  preview: [Forecast],
  forecasts: [Forecast],
  splashes: [Splash],
  text_height: F64,
}

pub fn traffic(pen: Pen, frame: Frame) {
  ocean = frame.ocean
  frame.foam.paint(pen, ocean.waters.current)

  // Flags and names go under the tracks, so that they hide none.
  for town in frame.settled { towns.flags(pen, town, ocean.seconds) }
  for sign in frame.name_signs { towns.name_sign(pen, sign, frame.text_height) }
  beaches.sites(pen, frame.sites, frame.name_signs)
  if frame.cursor is some(tile) { cursor(pen, tile, frame.preview) }

  for forecast in frame.forecasts { post.track(pen, forecast, ocean.seconds) }
  for forecast in frame.forecasts { post.track_end(pen, forecast) }
  for number, bottle in ocean.bottles {
    post.bottle(pen, bottle, ocean.ledger.entries[number].from.culture(), ocean.seconds)
  }

  beaches.numbers(pen, frame.forecasts, frame.text_height)
  for splash in frame.splashes { splash.paint(pen) }
}

// Land that's added to an island looks like the rest of it, so a puzzle pegs out the player's
// tiles.
fn pegs(pen: Pen, tiles: [Tile]) {
  pen.set_line_dash([0.1, 0.12])
  for tile in tiles {
    slab(pen, "transparent", F64(tile.x), F64(tile.y), 1.0, 1.0, radius: 0.25)
    stroke(pen, paper, 0.04)
  }

  pen.set_line_dash(List<F64>())
}

fn cursor(pen: Pen, tile: Tile, preview: [Forecast]) {
  for forecast in preview { post.possible_track(pen, forecast) }
  shade = if preview.is_empty() { "transparent" } else { "rgb(245 224 169 / 0.5)" }
  slab(pen, shade, F64(tile.x), F64(tile.y), 1.0, 1.0, radius: 0.25)
  stroke(pen, paper, 0.05)
}
