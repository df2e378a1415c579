// The game that's being played.
import ./rules/chart { Chart }
import ./rules/maps
import ./rules/ocean { Ending, Ocean }
import ./rules/town
import ./rules/waters { Forecast, Waters }

pub table Pace | speed: F64 {
  paused       | 0.0
  normal       | 1.0
  fast         | 3.0
}

pub var ocean = Ocean(Waters(:single, maps.read(maps.open_sea)))
pub var pace = Pace.normal

// Undo doesn't turn this back, so new settlers never inherit the letters of those who've gone.
var next_people: Size = 4

pub live waters = @ocean.waters
pub live chart = @waters.chart
pub live ledger = @ocean.ledger
pub live towns = town.towns(@chart.villages, @ledger)
pub live friendships = town.friendships(@towns)
pub live forecasts = @waters.forecasts()

pub fn toggle_pace(chosen: Pace) {
  @pace = if @pace == chosen { :normal } else { chosen }
}

pub fn advance(seconds: F64) -> List<Ending> { @ocean.advance(seconds) }

pub fn reshape(edited: Chart) { @ocean.reshape(Waters(:single, edited)) }

pub fn settle() {
  var settled = copy @chart
  settled.settle(edit @next_people)
  if settled != @chart { reshape(settled) }
}

// Where the letters would go on another chart, once any settlers had come.
pub fn forecasts_for(take edited: Chart) -> List<Forecast> {
  var next_number = @next_people
  edited.settle(edit next_number)
  Waters(:single, edited).forecasts()
}
