// The game that's being played.
import ./album
import ./rules/chart { Chart }
import ./rules/game { Game }
import ./rules/goal
import ./rules/limits { Limits }
import ./rules/ocean { Ending }
import ./rules/people { People }
import ./rules/town
import ./rules/waters { Forecast, Waters }

pub table Pace | speed: F64 {
  paused       | 0.0
  normal       | 1.0
  fast         | 3.0
}

// The saved game takes this one's place as the page opens.
pub var game = Game(:open_sea)
pub var pace = Pace.normal
pub var games_begun = 0

pub live level = @game.level
pub live names = @game.names
pub live limits = Limits(@level)
pub live waters = @game.ocean.waters
pub live chart = @waters.chart
pub live ledger = @game.ocean.ledger
pub live towns = town.towns(@chart.villages, @ledger)
pub live friendships = town.friendships(@chart.villages, @ledger)
pub live forecasts = @waters.forecasts()
pub live progress = @level.goal.progress(goal.routes_of(@forecasts), @ledger)

pub fn begin(take chosen: Game) {
  @game = chosen
  @games_begun += 1
}

pub fn reset_pace() { @pace = :normal }

pub fn toggle_pace(chosen: Pace) {
  @pace = if @pace == chosen { :normal } else { chosen }
}

// Each launch and each fate is saved before it's shown, so that a reload can't take it back. So is
// each round of the post, even if nobody writes, so that the saved clock keeps up.
pub fn advance(seconds: F64) -> List<Ending> {
  if @pace is :paused { return [] }
  (tally, next_post) = (@game.ocean.ledger.tally, @game.ocean.next_post)
  endings = @game.advance(seconds)
  if @game.ocean.ledger.tally != tally or @game.ocean.next_post != next_post { album.keep(@game) }
  endings
}

pub fn reshape(edited: Chart) {
  @game.reshape(edited)
  album.keep(@game)
}

pub fn settle() {
  @game.settle()
  album.keep(@game)
}

// It fails if the name is too long.
pub fn rename(people: People, typed: Str) {
  @game.rename(people, typed)
  album.keep(@game)
}

// Where the letters would go on another chart, once any settlers had come.
pub fn forecasts_for(take edited: Chart) -> List<Forecast> {
  var next_number = @game.next_people
  edited.settle(edit next_number)
  Waters(@level.gyre, edited).forecasts()
}
