// Puts the picture together, in two layers: what stands still, and what moves.
import browser
import ../rules/ocean { Ocean }
import ../rules/town { Town }
import ../rules/waters { Forecast, Waters }
import ./pen { Pen }
import ./post
import ./terrain
import ./towns

pub fn scenery(pen: Pen, waters: Waters, settled: [Town]) {
  terrain.sea(pen, waters.current)
  terrain.land(pen, waters.chart)
  for town in settled { towns.buildings(pen, waters.chart, town) }
}

pub fn traffic(pen: Pen, ocean: Ocean, forecasts: [Forecast], settled: [Town], text_height: F64) {
  for forecast in forecasts { post.track(pen, forecast, ocean.seconds) }
  for town in settled { towns.flags(pen, town, ocean.seconds) }
  for town in settled { towns.name(pen, ocean.waters.chart, town, text_height) }
  for number, bottle in ocean.bottles {
    post.bottle(pen, bottle, ocean.ledger.entries[number].from.culture(), ocean.seconds)
  }
}
