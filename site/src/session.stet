// Moves between levels and tabs, and keeps the game and the album in step.
import widgets/toasts
import ./album
import ./editing
import ./news
import ./play
import ./rules/game { Game }
import ./rules/level { Level }
import ./shelf
import ./words

// Whatever has just happened, a reload or another tab would find the chart that's on the screen.
tested claim play.chart == (album.saved_game(play.level)?.chart(play.level) else play.limits.given)

// They'd find the same names.
tested claim play.names.given.all((people, name) => {
  album.saved_game(play.level)?.names.get(people.number) == name.into_bytes()
}) and play.names.given.size == (album.saved_game(play.level)?.names.size else 0)

// They'd also find a clock that's at most five seconds slow.
tested claim play.game.ocean.seconds <= (album.saved_game(play.level)?.time() else 0.0) + 5.0

task open_page { play_here() }

pub fn visit(chosen: Level) {
  if chosen == play.level { return }
  editing.reset()
  album.keep(play.game)
  begin(album.game_for(chosen))
}

pub fn start_over() { begin(Game(play.level)) }

// Stops any other tab, and carries on from the save.
pub fn play_here() {
  // A stroke that the other tab cut short ends first, while the old game still can't be saved.
  editing.reset()
  editing.point_at(none)
  shelf.take_turn()
  if album.open() is some(damage) {
    toasts.show(words.damage(damage), kind: :warning, duration: 0s)
  }

  play.reset_pace()
  begin(album.last_game())
}

fn begin(game: Game) {
  editing.reset()
  news.clear()
  play.begin(game)
  album.keep(game)
}

pub fn advance(seconds: F64) {
  if shelf.check_turn() { news.advance(seconds) }
}
