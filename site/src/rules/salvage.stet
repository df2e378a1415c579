// The whole save, and how much of it can be read back from its text.
import json { Json }
import ./level { Level }
import ./saved { SavedGame }

pub data Album {
  last_played: Level = :open_sea,
  stamps: List<Level> = [],
  games: Map<Level, SavedGame> = Map(),
}

pub Album is Json { is_saved = true }

// `other` is for damage that no sea's name is on.
pub type Damage = seas(List<Level>) | other | everything

pub fn read(text: Str) -> (Album, Damage?) {
  album = json.try_decode<Album>(text) else return (Album {}, :everything)
  (album, none)
}
