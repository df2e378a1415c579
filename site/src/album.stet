// What the browser keeps between visits: the stamps that have been earned, and each level's game.
import json
import storage
import ./rules/game { Game }
import ./rules/level { Level }
import ./rules/salvage { Album, Damage }
import ./rules/saved { SavedGame }
import ./shelf { save_key }

// Storage has no lock, so in a handover the tab that's stopping may save over the one that's begun.
type Saving = done | refused | saved_over

var album = Album {}
var saving = Saving.done

pub live stamps = @album.stamps
pub live has_failed = @saving is :refused

live other_tabs = storage.watch(save_key, on.outside_change: hear_other_tab())

// Reads the save, and says what couldn't be read.
pub fn open() -> Damage? {
  @album = Album {}
  text = try shelf.stored().save
  (found, damage) = salvage.read(text)
  @album = found

  // The next save writes over the damaged text, which someone may yet mend by hand.
  if damage is not none { _ = shelf.write("{save_key}.unread", text) }
  damage
}

pub fn last_game() -> Game { game_for(@album.last_played) }

pub fn game_for(level: Level) -> Game { saved_game(level)?.restored(level) else Game(level) }

pub fn saved_game(level: Level) -> SavedGame? { @album.games.get(level) }

pub fn keep(game: Game) {
  @album.last_played = game.level
  @album.games[game.level] = SavedGame(game)
  save()
}

pub fn add_stamp(level: Level) {
  if not @album.stamps.has(level) { @album.stamps.push(level) }
  save()
}

fn save() {
  @saving = if shelf.write(save_key, json.encode(@album)) { :done } else { :refused }
}

fn hear_other_tab() {
  if not shelf.check_turn() or @saving is not :done { return }

  // Text that can't be read isn't a tab's save.
  stored = json.try_decode<Album>(shelf.stored().save else return) else return
  if stored != @album { @saving = :saved_over }
}

// A game that's paused or hidden has nothing new to save, so it can't wait for the next change.
task save_again {
  run while @saving is not :done and not shelf.is_waiting

  loop {
    await sleep(500ms)
    save()
  }
}
