import ./game { Game }
import ./helpers { earlier_save }

// Every sea has been played, and has a bottle of each kind.
const games = Level.all.map(level => {
  bottles: List<saved.SavedBottle> = [:delivered(0, 1), :lost(Int(level)), :afloat(1, 12.5, 3.0)]
  (level, SavedGame { ..SavedGame(Game(level)), bottles, seconds: 7.5 })
})

fn album_of(last_played: Level, stamps: [Level]) -> Album {
  earned = Level.all.filter(level => stamps.has(level))
  Album { last_played, stamps: earned, games: Map.of(games, pair => pair) }
}

fn entry_of(sea: Level) -> Text { json.encode(games[Int(sea)]) }

fn expect_only_harms(sea: Level, album: Album, damaged_entry: Str) {
  (found, damage) = read(json.encode(album).replace(entry_of(sea), damaged_entry))
  expect found.stamps == album.stamps and found.last_played == album.last_played
  for level in Level.all.filter(level => level != sea) {
    expect found.games.get(level) == album.games.get(level)
  }

  // The player is told of any sea that's lost, and of no other.
  if found.games.has(sea) {
    expect damage is none or damage == :other
  } else {
    expect damage == :seas([sea])
      or (damage == :other and not damaged_entry.contains(json.quote(sea.name)))
  }
}

test "whatever is typed over any part of one sea's save, the other seas and the stamps are kept" (
  sea: Level,
  last_played: Level,
  stamps: List<Level>,
  from: u16,
  length: u16,
  typed: Text,
) {
  album = album_of(last_played, stamps)
  entry = entry_of(sea)
  start = from % entry.size
  end = min(start + length, entry.size)
  expect_only_harms(sea, album, "{entry[..start]}{typed}{entry[end..]}")
}

test "no one slip in a sea's save costs another sea or a stamp" {
  set_time_limit(2m)
  (sea, slip) = (each(Level.open_sea, :no_reply, :grand_tour), each("", "x", "\"", "\{", "}", "]"))
  album = album_of(:no_reply, [:no_reply, :two_eyes])
  entry = entry_of(sea)
  for at in 0..entry.size {
    expect_only_harms(sea, album, "{entry[..at]}{slip}{entry[at + 1..]}")
  }
}

test "a save that's whole reads back as it was" (last_played: Level, stamps: List<Level>) {
  album = album_of(last_played, stamps)
  expect read(json.encode(album)) == (album, none)
}

test "a sea that's given another's name doesn't take its place" {
  (sea, other) = (Level.all[each(0..Level.all.size)], Level.all[each(0..Level.all.size)])
  expect_only_harms(sea, album_of(:no_reply, []), entry_of(sea).replace(sea.name, other.name))
}

test "damage outside the seas costs none of them, and earns no stamp" {
  album = album_of(:no_reply, [:no_reply, :two_eyes])
  text = json.encode(album)
  header = text.cut_text(`["open_sea",`).0
  slip = each("", "x")
  for at in 0..header.size {
    (found, damage) = read("{text[..at]}{slip}{text[at + 1..]}")
    expect found.games == album.games and damage == :other
    expect found.stamps.all(stamp => album.stamps.has(stamp))
  }
}

test "a save that's cut short, or laid out by hand, keeps the seas that are whole" {
  (whole, none) = read(earlier_save) else panic("it should have no damage")
  text = each(
    earlier_save[..earlier_save.size - 50],
    json.pretty(json.encode(whole)).replace("south", "suoth"),
  )
  (found, damage) = read(text)
  expect found.stamps == [:no_reply] and found.games.get(:open_sea) == whole.games.get(:open_sea)
  expect damage == :seas([:no_reply])
}

test "no village's name is mistaken for part of a damaged save" {
  var game = Game(:open_sea)
  game.rename(helpers.coralie, each(":-}", "\{", `"\`, "two_eyes", `"two_eyes",{}`, "stamps"))
  var album = Album { last_played: :no_reply }
  album.games[:open_sea] = SavedGame(game)
  album.games[:no_reply] = SavedGame(Game(:no_reply))
  (found, damage) = read(json.encode(album).replace("south", "suoth"))
  expect found.games.get(:open_sea)?.restored(:open_sea) == game and found.stamps.is_empty()
  expect damage == :seas([:no_reply])
}
