// The game that's being played.
import ./rules/maps
import ./rules/ocean { Ocean }
import ./rules/town
import ./rules/waters { Waters }

pub var ocean = Ocean(Waters(:single, maps.read(maps.open_sea)))

pub live waters = @ocean.waters
pub live ledger = @ocean.ledger
pub live towns = town.towns(@waters.chart.villages, @ledger)
pub live forecasts = @waters.forecasts()

pub fn advance(seconds: F64) { _ = @ocean.advance(seconds) }
