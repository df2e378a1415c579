// Moves between levels, and keeps the game and the album in step.
import ./album
import ./editing
import ./news
import ./play
import ./rules/game { Game }
import ./rules/level { Level }

pub fn visit(chosen: Level) {
  if chosen == play.level { return }
  editing.reset()
  album.keep(play.game)
  begin(album.game_for(chosen))
}

pub fn start_over() { begin(Game(play.level)) }

fn begin(game: Game) {
  take_up(game)
  album.keep(game)
}

fn take_up(game: Game) {
  editing.reset()
  news.clear()
  play.begin(game)
}

// If another tab has taken this level further, follow it, or this tab's next save would undo that.
task follow_other_tabs {
  restart on album.outside_changes

  if album.outside_changes == 0 or editing.is_drawing { return }
  theirs = album.game_for(play.level)
  if theirs.ocean.waters.chart != play.chart { return take_up(theirs) }

  // On the same chart, a tab that's running gets the same letters by itself.
  is_idle = play.pace is :paused or not Window.is_visible()
  if is_idle and theirs.ocean.ledger != play.ledger { play.begin(theirs) }
}
