// What the browser keeps between visits: the stamps that have been earned, and each level's game.
import json { Json }
import storage
import ./rules/game { Game }
import ./rules/level { Level }
import ./rules/saved { SavedGame }

data Album is Json {
  last_played: Level = :open_sea,
  stamps: List<Level> = [],
  games: Map<Level, SavedGame> = Map(),
}

// How many times another tab has saved.
pub var outside_changes = 0

live slot = storage.slot(
  "post-by-ocean-current",
  Album {},
  shows_notice: false,
  on.outside_change: @outside_changes += 1,
)

pub live stamps = @slot.value.stamps
pub live has_failed = @slot.has_failed

pub fn last_game() -> Game { game_for(@slot.value.last_played) }

pub fn game_for(level: Level) -> Game { saved_game(level)?.restored(level) else Game(level) }

pub fn saved_game(level: Level) -> SavedGame? { @slot.value.games.get(level) }

pub fn read_again() { @slot.read_again() }

pub fn keep(game: Game) {
  (level, saved) = (game.level, SavedGame(game))
  @slot.change(album => {
    album.last_played = level
    album.games[level] = copy saved
  })
}

pub fn add_stamp(level: Level) {
  @slot.change(album => if not album.stamps.has(level) { album.stamps.push(level) })
}
