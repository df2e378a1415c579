// Puts the picture together, in two layers: what stands still, and what moves.
import browser
import ../rules/grid { Tile }
import ../rules/ocean { Ocean }
import ../rules/town { Town }
import ../rules/waters { Forecast, Waters }
import ./beaches
import ./pen { Pen, paper, slab, stroke }
import ./post
import ./signs { Sign }
import ./terrain
import ./towns

pub fn scenery(pen: Pen, waters: Waters, settled: [Town]) {
  terrain.sea(pen, waters.current)
  terrain.land(pen, waters.chart)
  for town in settled { towns.buildings(pen, waters.chart, town) }
}

// Land that's added to an island looks like the rest of it, so a puzzle pegs out the player's
// tiles.
pub fn pegs(pen: Pen, tiles: [Tile]) {
  pen.set_line_dash([0.1, 0.12])
  for tile in tiles {
    slab(pen, "transparent", F64(tile.x), F64(tile.y), 1.0, 1.0, radius: 0.25)
    stroke(pen, paper, 0.04)
  }

  pen.set_line_dash(List<F64>())
}

// These are painted first, so that they hide no track.
pub fn flags_and_names(pen: Pen, settled: [Town], names: [Sign], seconds: F64, text_height: F64) {
  for town in settled { towns.flags(pen, town, seconds) }
  for sign in names { towns.name(pen, sign, text_height) }
}

pub fn traffic(pen: Pen, ocean: Ocean, forecasts: [Forecast], text_height: F64) {
  for forecast in forecasts { post.track(pen, forecast, ocean.seconds) }
  for forecast in forecasts { post.track_end(pen, forecast) }
  for number, bottle in ocean.bottles {
    post.bottle(pen, bottle, ocean.ledger.entries[number].from.culture(), ocean.seconds)
  }

  beaches.numbers(pen, forecasts, text_height)
}

pub fn cursor(pen: Pen, tile: Tile, preview: List<Forecast>?) {
  tracks = preview else List<Forecast>()
  for forecast in tracks { post.possible_track(pen, forecast) }
  shade = if tracks.is_empty() { "transparent" } else { "rgb(245 224 169 / 0.5)" }
  slab(pen, shade, F64(tile.x), F64(tile.y), 1.0, 1.0, radius: 0.25)
  stroke(pen, paper, 0.05)
}
