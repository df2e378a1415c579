import ./game { Game }

// Every sea has been played, and has a bottle of each kind.
const games = Level.all.map(level => {
  bottles: List<saved.SavedBottle> = [:delivered(0, 1), :lost(Int(level)), :afloat(1, 12.5, 3.0)]
  (level, SavedGame { ..SavedGame(Game(level)), bottles, seconds: 7.5 })
})

fn album_of(last_played: Level, stamps: [Level]) -> Album {
  earned = Level.all.filter(level => stamps.has(level))
  Album { last_played, stamps: earned, games: Map.of(games, pair => pair) }
}

// The album's text before a sea's entry, the entry, and the text after it.
fn cut_round(album: Album, level: Level) -> (Text, Text, Text) {
  (text, entry) = (json.encode(album), json.encode(games[Int(level)]))
  (before, after) = text.cut_text(entry)
  (before, entry, after else panic("the album has every sea"))
}

fn expect_only_harms(sea: Level, album: Album, text: Str) {
  (found, damage) = read(text)
  expect found.stamps == album.stamps and found.last_played == album.last_played
  for level in Level.all.filter(level => level != sea) {
    expect found.games.get(level) == album.games.get(level)
  }

  // The player is told of any sea that's lost, and of no other.
  if found.games.has(sea) {
    expect damage is none or damage == :other
  } else {
    expect damage == :seas([sea]) or (damage == :other and not text.contains("[\"{sea.name}\""))
  }
}

test "whatever is typed over any part of one sea's save, the other seas and the stamps are kept" (
  sea: Level,
  last_played: Level,
  stamps: List<Level>,
  from: u16,
  length: u16,
  typed: Text,
) {
  album = album_of(last_played, stamps)
  (before, entry, after) = cut_round(album, sea)
  start = from % entry.size
  end = min(start + length, entry.size)
  expect_only_harms(sea, album, "{before}{entry[..start]}{typed}{entry[end..]}{after}")
}

test "no one slip in a sea's save costs another sea or a stamp" {
  set_time_limit(2m)
  (sea, slip) = (each(Level.open_sea, :no_reply, :grand_tour), each("", "x", "\"", "\{", "}", "]"))
  album = album_of(:no_reply, [:no_reply, :two_eyes])
  (before, entry, after) = cut_round(album, sea)
  for at in 0..entry.size {
    expect_only_harms(sea, album, "{before}{entry[..at]}{slip}{entry[at + 1..]}{after}")
  }
}

test "a save that's whole reads back as it was" (last_played: Level, stamps: List<Level>) {
  album = album_of(last_played, stamps)
  expect read(json.encode(album)) == (album, none)
}
