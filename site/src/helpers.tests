import json
import test_tabs { BrowserTab, TestColor, css, open_tab, wait }
import ./rules/level { Level }
import ./rules/people { Culture }
import ./rules/salvage { Album }
import ./rules/saved { SavedGame }

// Places on the sea are given in tiles.
pub fn color_at(tab: BrowserTab, canvas: Str, x: F64, y: F64) -> TestColor {
  scale = tab.bounding_box(css(".sea")).width / 24.0
  tab.color_at(css(canvas), x * scale, y * scale)
}

pub fn is_water(tab: BrowserTab, x: Int, y: Int) -> Bool {
  color = color_at(tab, "#scenery", F64(x) + 0.5, F64(y) + 0.5)

  // Water is greener than a blue roof.
  color.b > color.r + 40 and color.g > color.r + 20 and color.g > color.b - 80
}

// Whose color this is. Painting a color over itself can round a channel by one.
pub fn culture_of(color: TestColor) -> Culture? {
  Culture.all.first_where(culture => {
    rgb = culture.color[1..].parse_digits(16) else panic("a culture's color is in hex")
    misses = [color.r - rgb / 65536, color.g - rgb / 256 % 256, color.b - rgb % 256]
    misses.all(miss => miss.abs() <= 1)
  })
}

pub fn roof_at(tab: BrowserTab, x: Int, y: Int) -> Culture? {
  culture_of(color_at(tab, "#scenery", F64(x) + 0.5, F64(y) + 0.43))
}

// Whether a wanted color is within a third of a tile of a place, in the layer that moves.
pub fn has_color_near(tab: BrowserTab, x: F64, y: F64, is_wanted: fn(TestColor) -> Bool) -> Bool {
  nudges = [0.0, -0.08, 0.08, -0.16, 0.16, -0.24, 0.24]
  nudges.any(across => {
    nudges.any(down => is_wanted(color_at(tab, "#traffic", x + across, y + down)))
  })
}

pub fn has_dots(tab: BrowserTab, culture: Culture, x: F64, y: F64) -> Bool {
  has_color_near(tab, x, y, color => culture_of(color) == culture)
}

// Few frames make a long wait quick to test.
pub fn open_sea() -> BrowserTab {
  tab = open_tab("/")
  tab.set_frame_rate(4)
  wait(500ms)
  tab
}

// The sea's clock stands at half a second, which is before the first post.
pub fn open_paused() -> BrowserTab {
  tab = open_sea()
  tab.click("Pause")
  tab
}

// This leaves Add beach picked.
pub fn add_beaches(tab: BrowserTab, tiles: [(Int, Int)]) {
  tab.press("4")
  for tile in tiles { drag(tab, [tile]) }
}

pub const name_field = "Village name"

pub fn rename(tab: BrowserTab, name: Str, typed: Str) {
  tab.click("Rename {name}")
  tab.type(name_field, typed)
  tab.press("enter")
}

pub fn island_names(tab: BrowserTab) -> List<Text> { tab.texts(css(".island h2")) }

// Where the island list says that each beach's letters go.
pub fn forecasts(tab: BrowserTab) -> List<Text> { tab.texts(css(".forecast")) }

// Whether a tool is picked, or Pause or Fast forward is on.
pub fn is_on(tab: BrowserTab, button: Str) -> Bool {
  tab.attribute(button, "aria-pressed") == "true"
}

pub fn progress(tab: BrowserTab) -> Text { tab.texts(css(".progress")).join("") }

pub fn point_at(tab: BrowserTab, x: Int, y: Int) {
  tab.point_at(css(".sea"), pixels(tab, x), pixels(tab, y))
}

// How far the middle of a column or a row is from the corner of the sea.
pub fn pixels(tab: BrowserTab, tiles: Int) -> F64 {
  (F64(tiles) + 0.5) * tab.bounding_box(css(".sea")).width / 24.0
}

pub fn drag(tab: BrowserTab, path: [(Int, Int)]) {
  begin_drag(tab, path)
  tab.pointer_up()
}

pub fn begin_drag(tab: BrowserTab, path: [(Int, Int)]) {
  for i, tile in path {
    point_at(tab, tile.0, tile.1)
    if i == 0 { tab.pointer_down() }
  }
}

pub fn raise_square(tab: BrowserTab, x: Int, y: Int) {
  drag(tab, [(x, y), (x + 1, y), (x + 1, y + 1), (x, y + 1)])
  tab.hover("Dig")
}

// The northwest tiles of four squares, whose settlers bring the Open Sea to eight villages.
pub const filling_squares = [(2, 2), (9, 2), (20, 1), (6, 12)]

pub fn fill_sea(tab: BrowserTab) {
  for (x, y) in filling_squares { raise_square(tab, x, y) }
}

// Drags that pass over every tile of an island of the Open Sea.
pub const all_of_iris_cay = [(10, 9), (11, 9), (11, 10), (10, 10), (12, 10)]

pub const all_of_rosehip = [
  (19, 11), (20, 11), (20, 12), (21, 12), (18, 12), (19, 12), (19, 13), (20, 13),
]

pub fn remark(tab: BrowserTab) -> Text { tab.texts(css(".remark")).join("") }

// How many bottles are launched, afloat, delivered and lost.
pub fn tally(tab: BrowserTab) -> List<Text> { tab.texts(css(".tally dd")) }

pub const save_key = "post-by-ocean-current"
pub const warning = "This browser isn't saving your seas."

pub fn saved_text(tab: BrowserTab) -> Text {
  tab.stored(:local, save_key) else panic("nothing was saved")
}

pub fn saved_sea(tab: BrowserTab, level: Level = :open_sea) -> SavedGame {
  json.decode<Album>(saved_text(tab)).games.get(level) else panic("that sea wasn't saved")
}

// Each village's extra beaches.
pub fn saved_beaches(tab: BrowserTab) -> List<List<(Int, Int)>> {
  saved_sea(tab).villages.map(village => village.extra_beaches)
}

pub fn is_playing(tab: BrowserTab) -> Bool { tab.is_visible(css(".sea")) }

pub fn is_waiting(tab: BrowserTab) -> Bool {
  tab.is_visible("The post is running in another tab.")
    and tab.is_visible("Play here")
    and not is_playing(tab)
}
