// The whole save, and how much of it can be read back from its text.
import json { Json }
import ./level { Level }
import ./saved { SavedGame }

pub data Album {
  last_played: Level = :open_sea,
  stamps: List<Level> = [],
  games: Map<Level, SavedGame> = Map(),
}

pub Album is Json { is_saved = true }

// `other` is for damage that no sea's name is on.
pub type Damage = seas(List<Level>) | other | everything

pub fn read(text: Str) -> (Album, Damage?) {
  // This refuses a name that it doesn't know, so a misspelled "games" isn't taken for no games.
  album = json.decode_saved<Album>(text) catch _ { return pick_through(text) }
  (album, none)
}

// One stray bracket spoils a whole JSON text, so each part is found by its name and read by itself.
fn pick_through(text: Str) -> (Album, Damage?) {
  var album = Album {
    last_played: levels_under("last_played", text).first() else Level.open_sea,
    stamps: levels_under("stamps", text),
  }

  var unread = List<Level>()
  for level in Level.all {
    mentions = text.split_text(json.encode(level))[1..]
    if mentions.filter_map(game_at).max_by(game => likeness(game, level)) is some(game) {
      album.games[level] = game
    } else if mentions.size > album.stamps.count(stamp => stamp == level) {
      // A stamp outlasts its sea's save, but any other mention means that there was one.
      unread.push(level)
    }
  }

  if not unread.is_empty() { return (album, :seas(unread)) }
  (album, if album == Album {} { Damage.everything } else { Damage.other })
}

// Damage can give one sea another's name. The real one is known by the land that it began with.
fn likeness(game: SavedGame, level: Level) -> Int {
  level.first_chart().land.tiles().count(tile => game.land.has((tile.x, tile.y)))
}

// The levels that are named after a key, up to the end of its list or the next key's colon.
fn levels_under(key: Str, text: Str) -> List<Level> {
  rest = text.cut_text(json.quote(key)).1?.trim().strip_prefix(":") else return []
  value = rest.cut(':').0.cut(']').0
  Level.all.filter(level => value.contains(json.encode(level)))
}

// The game that comes straight after a sea's name. No string in a game has a brace in it.
fn game_at(after_name: Str) -> SavedGame? {
  text = (try after_name.trim().strip_prefix(",")).bytes.trim()
  var depth = 0
  for i, byte in text {
    if byte == '{' { depth += 1 }
    if byte == '}' { depth -= 1 }
    if depth <= 0 { return json.try_decode<SavedGame>(try text[..=i].utf8()) }
  }

  none
}
