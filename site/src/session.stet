// Moves between levels, and keeps the game and the album in step.
import ./album
import ./editing
import ./news
import ./play
import ./rules/game { Game }
import ./rules/level { Level }
import ./rules/saved { SavedGame }

// The first look is as the page opens, and saves any settlers who have just come.
var changes_seen: Int? = none

// Whatever has just happened, a reload or another tab would find the chart that's on the screen.
tested claim play.chart == (album.saved_game(play.level)?.chart() else play.limits.given)

// They'd also find a clock that's at most five seconds slow.
tested claim play.game.ocean.seconds <= (album.saved_game(play.level)?.time() else 0.0) + 5.0

pub fn visit(chosen: Level) {
  if chosen == play.level { return }
  editing.reset()
  album.keep(play.game)
  begin(album.game_for(chosen))
}

pub fn start_over() { begin(play.game.started_over()) }

// The player has started over in another tab.
pub fn follow_restart(saved: SavedGame) {
  if saved.restarts <= play.game.restarts { panic("nobody has started this sea over") }
  begin(saved.restored(play.level))
}

fn begin(game: Game) {
  editing.reset()
  news.clear()
  play.begin(game)
  album.keep(game)
}

// A tab that was frozen hears nothing, so it looks at the save before it adds to the ledger.
pub fn advance(seconds: F64) {
  album.read_again()
  catch_up()
  news.advance(seconds)
}

task follow_other_tabs {
  restart on album.outside_changes

  catch_up()
}

fn catch_up() {
  if @changes_seen == album.outside_changes { return }
  @changes_seen = album.outside_changes
  saved = album.saved_game(play.level) else return
  if saved.restarts > play.game.restarts { return follow_restart(saved) }

  chart = copy play.chart
  play.catch_up(saved)
  if play.chart != chart { editing.reset() }

  // Storage has no lock, so another tab may have saved over something that it hadn't heard of.
  if saved.is_behind(play.game) { album.keep(play.game) }
}
