import test_tabs { BrowserTab, TestColor, wait }
import ./helpers {
  add_beaches, color_at, culture_of, fill_sea, has_dots, is_water, open_paused, open_sea, roof_at,
}
import ./rules/helpers as samples { at }
import ./rules/limits { Limits }
import ./rules/people { Culture }
import ./rules/waters { Waters }
import ./paint/signs { labels_of }

with test_tabs

test "land is painted where the chart has it" {
  tab = open_sea()
  expect [15, 16, 17, 18].filter(x => not is_water(tab, x, 6)) == [16, 17]
  expect [2, 3, 5, 6].filter(x => not is_water(tab, x, 7)) == [3, 5]
}

test "fast water is paler than the still eye of the sea" {
  tab = open_sea()
  expect color_at(tab, "#scenery", 12.0, 2.0).g > color_at(tab, "#scenery", 12.0, 7.8).g + 30
}

test "each village has roofs of its own color" {
  tab = open_sea()
  expect roof_at(tab, 16, 5) == :coral and roof_at(tab, 17, 5) == :coral
  expect roof_at(tab, 4, 6) == :amber and roof_at(tab, 4, 5) == :amber
}

test "each beach has a dotted track in its village's color" {
  tab = open_sea()
  expect has_dots(tab, :amber, 10.9, 3.3) and has_dots(tab, :coral, 17.4, 10.0)
  expect not has_dots(tab, :coral, 10.9, 3.3)
}

test "roofs are borrowed once a letter has arrived each way, and not before" {
  tab = open_sea()

  // Limone's first letter arrives after 7.2 seconds, and Coralie's after 12.8.
  wait(12s)
  expect roof_at(tab, 16, 4) == :coral and roof_at(tab, 4, 5) == :amber
  wait(1s)
  expect roof_at(tab, 16, 4) == :amber and roof_at(tab, 4, 5) == :coral
  expect roof_at(tab, 17, 4) == :coral and roof_at(tab, 10, 9) == :violet
}

test "trees are borrowed after two letters, and a flag after three" {
  set_time_limit(2m)
  tab = open_sea()
  lemon_leaves = TestColor { r: 0x35, g: 0x80, b: 0x3f, a: 255 }
  expect not tree_colors(tab, 16, 4).has(lemon_leaves) and lowest_flag(tab, 16, 5) == :coral

  // Coralie reads Limone's second letter at 12.2 seconds and its third at 17.2.
  wait(16s)
  expect tree_colors(tab, 16, 4).has(lemon_leaves) and lowest_flag(tab, 16, 5) == :coral
  expect tree_colors(tab, 4, 5).has(lemon_leaves)
  wait(2s)
  expect lowest_flag(tab, 16, 5) == :amber and lowest_flag(tab, 4, 6) == :amber
  expect not tree_colors(tab, 4, 5).has(lemon_leaves)
}

// A tree stands on one side of its tile or the other, and has fruit among its leaves.
fn tree_colors(tab: BrowserTab, x: Int, y: Int) -> List<TestColor> {
  [0.3, 0.7].flat_map(across => {
    [0.14, 0.18, 0.22].map(down => color_at(tab, "#scenery", F64(x) + across, F64(y) + down))
  })
}

fn lowest_flag(tab: BrowserTab, x: Int, y: Int) -> Culture? {
  culture_of(color_at(tab, "#traffic", F64(x) + 0.23, F64(y) - 0.075))
}

test "a bottle is painted where it has got to, in its sender's color" {
  set_time_limit(2m)
  tab = open_sea()

  // Three seconds out, Limone's first bottle is at (10.94, 3.31), heading east.
  wait(2s)
  expect not shows_glass(tab, 10.94, 3.31)
  wait(1500ms)
  expect shows_glass(tab, 10.94, 3.31)
  expect colors_near(tab, 10.94, 3.31).filter_map(culture_of).all(culture => culture is :amber)
}

fn shows_glass(tab: BrowserTab, x: F64, y: F64) -> Bool {
  colors_near(tab, x, y).has(TestColor { r: 0xbd, g: 0xf2, b: 0xe0, a: 255 })
}

// This looks a frame's travel either way.
fn colors_near(tab: BrowserTab, x: F64, y: F64) -> List<TestColor> {
  [-0.05, 0.05].flat_map(down => {
    List.filled_by(25, i => color_at(tab, "#traffic", x - 0.72 + 0.06 * F64(i), y + down))
  })
}

// Whether a site's plus is in the middle of a tile.
fn shows_site(tab: BrowserTab, x: Int, y: Int) -> Bool {
  color_at(tab, "#traffic", F64(x) + 0.5, F64(y) + 0.5) == paper
    and color_at(tab, "#traffic", F64(x) + 0.25, F64(y) + 0.25).a > 60
}

const paper = TestColor { r: 0xff, g: 0xfa, b: 0xf0, a: 255 }

test "the sites for a beach are shown while its tool is picked" {
  tab = open_paused()
  tab.press("4")
  wait(250ms)
  expect [14, 15, 16, 17, 18].filter(x => shows_site(tab, x, 3)) == [16, 17]
  add_beaches(tab, [(14, 5), (16, 7)])
  wait(250ms)
  expect not shows_site(tab, 17, 3) and shows_site(tab, 5, 4)
  tab.press("1")
  wait(250ms)
  expect not shows_site(tab, 5, 4)
}

// The pixels across a place, which are dark where they meet a digit.
fn ink_across(tab: BrowserTab, x: F64, y: F64) -> List<Bool> {
  [-0.08, 0.0, 0.08].flat_map(down => {
    List.filled_by(7, i => {
      color = color_at(tab, "#traffic", x - 0.09 + 0.03 * F64(i), y + down)
      color.a == 255 and color.r < 130 and color.b < 150
    })
  })
}

test "an extra beach has a jetty and a dotted track, and its village's beaches are numbered" {
  set_time_limit(2m)
  tab = open_paused()
  tab.press("4")
  wait(250ms)
  plank = TestColor { r: 0xd3, g: 0xa0, b: 0x68, a: 255 }
  expect color_at(tab, "#scenery", 2.9, 6.5) != plank and not ink_across(tab, 7.5, 6.5).has(true)
  add_beaches(tab, [(2, 6)])
  tab.hover("Dig")
  wait(250ms)
  expect color_at(tab, "#scenery", 2.9, 6.5) == plank and has_dots(tab, :amber, 12.0, 1.7)
  (one, two) = (ink_across(tab, 7.5, 6.5), ink_across(tab, 2.5, 6.5))
  expect one.has(true) and two.has(true) and one != two
}

test "Rosehip's name doesn't hide the dots that pass just south of its island" {
  tab = open_sea()
  expect [19.0, 19.5, 20.0].all(x => has_dots(tab, :rose, x, 14.65))
}

test "where a name has no room, the dots are painted over it" {
  set_time_limit(2m)
  tab = open_paused()
  add_beaches(tab, [(16, 7), (17, 3), (2, 6), (4, 9)])
  tab.press("1")
  tab.hover("Dig")
  tab.resize(200, 740, pixel_ratio: 5.0)
  wait(500ms)

  chart = samples.open_sea_with([at(16, 7), at(17, 3), at(2, 6), at(4, 9)])
  forecasts = Waters(:single, chart).forecasts()
  font_size = 9.5 * 24.0 / tab.bounding_box(test_tabs.css(".sea")).width
  var covered = 0
  for sign in signs.laid_out(chart, labels_of(chart), forecasts, font_size) {
    for forecast in forecasts {
      under = forecast.track.waypoints.first_where(waypoint => {
        gap = waypoint.point - sign.plate.middle
        gap.x.abs() < sign.plate.reach.x - 0.8 and gap.y.abs() < sign.plate.reach.y - 0.3
      }) else continue

      expect has_dots(tab, forecast.village.people.culture(), under.point.x, under.point.y)
      covered += 1
    }
  }

  expect covered > 0
}

test "a sea with eight villages and three beaches each posts from all twenty-four" {
  set_time_limit(3m)
  tab = open_paused()
  fill_sea(tab)
  add_beaches(tab, [
    (17, 3), (16, 7), (2, 6), (4, 9), (9, 9), (13, 10), (19, 14), (17, 12),
    (1, 2), (2, 1), (9, 1), (8, 2), (20, 0), (22, 1), (6, 14), (5, 12),
  ])
  tab.click("Pause")
  wait(1s)
  expect helpers.forecasts(tab).size == 24 and helpers.tally(tab)[0] == "24"
}

// A plate is dark and lets some of the sea through. Foam may add a little to it.
fn is_plate(color: TestColor) -> Bool { 150 <= color.a <= 190 and color.r < 90 }

// The colors from one side of the sea to the other, ten to a tile, through the middle of Rosehip's
// name.
fn across_rosehips_name(tab: BrowserTab) -> List<TestColor> {
  rows = List.filled_by(35, i => 9.0 + 0.2 * F64(i)).filter(y => {
    [21.0, 21.2, 21.4].any(x => is_plate(color_at(tab, "#traffic", x, y)))
  })

  List.filled_by(240, x => color_at(tab, "#traffic", F64(x) / 10.0, rows[rows.size / 2]))
}

test "on a phone, a long name is written whole within the sea, before and after a reload" {
  set_time_limit(3m)
  tab = open_sea()
  tab.resize(360, 740, pixel_ratio: 3.0)

  // Twenty of the second are wider than the sea.
  helpers.rename(tab, "Rosehip", each("W", "‱").repeat(20))
  for _ in 0..2 {
    wait(250ms)
    colors = across_rosehips_name(tab)
    is_lettered = colors.map(color => color.a > 220 and color.r > 180)
    for tile in 14..23 { expect is_lettered[tile * 10..tile * 10 + 10].has(true) }
    expect not is_lettered[..3].has(true) and not is_lettered[238..].has(true)
    tab.reload()
  }
}

// A site's sand, painted over a name's plate, would let less of the sea through than either.
fn is_site_on_plate(color: TestColor) -> Bool {
  185 <= color.a <= 192 and color.r - color.b > -25 and 110 < color.r < 140
}

test "no site is painted over a name, even where the name has no room to move" {
  set_time_limit(3m)
  tab = open_paused()
  tab.press("4")
  is_crowded = each(false, true)
  if is_crowded {
    tab.resize(200, 740, pixel_ratio: 5.0)
    for name in helpers.island_names(tab) { helpers.rename(tab, name, "i i i i i i i i i i") }
  }

  wait(250ms)
  chart = samples.open_sea_with([])
  var plates_on_sites = 0
  for tile in Limits(:open_sea).beach_sites(chart) {
    for (x, y) in [(0.25, 0.2), (0.75, 0.2), (0.25, 0.8), (0.75, 0.8)] {
      color = color_at(tab, "#traffic", F64(tile.x) + x, F64(tile.y) + y)
      expect not is_site_on_plate(color)
      if is_plate(color) { plates_on_sites += 1 }
    }
  }

  expect (plates_on_sites > 0) == is_crowded
}

// On a small sea, no pixel of a dot has just its village's color. Foam is fainter than this.
fn has_track(tab: BrowserTab, x: F64, y: F64) -> Bool {
  helpers.has_color_near(tab, x, y, color => color.a > 200)
}

test "a sea that opens 300 pixels wide has its tracks and names where they belong" {
  set_time_limit(2m)
  (across, down) = each((319, 640), (800, 296))
  tab = open_sea()
  tab.resize(across, down)
  tab.reload()
  wait(500ms)
  expect tab.bounding_box(test_tabs.css(".sea")).width.round() == 300.0

  // These are the four jetties, and the top of Iris Cay's loop.
  for (x, y) in [(19.5, 5.5), (7.5, 6.5), (11.5, 8.5), (22.5, 12.5), (11.8, 6.8)] {
    expect has_track(tab, x, y)
  }

  // These are the middles of the four names.
  for (x, y) in [(16.5, 7.7), (3.9, 10.5), (11.5, 11.7), (20.1, 10.1)] {
    expect [-1.0, 0.0, 1.0].all(along => color_at(tab, "#traffic", x + along, y).a >= 150)
  }
}

// Each canvas is stretched over the sea, so what's on it lines up only if it has the sea's shape.
test "whatever size the sea opens at, on any screen, both layers of its picture have its shape" {
  set_time_limit(3m)
  tab = open_sea()
  ratio = each(1, 2, 3)
  for sea_width in 100..=900 by 50 {
    tab.resize(sea_width + 19, 800, pixel_ratio: F64(ratio))
    tab.reload()
    wait(500ms)
    for layer in ["#scenery", "#traffic"] {
      size = ["width", "height"].map(side => tab.attribute(test_tabs.css(layer), side)?.to_int())
      expect size == [some(sea_width * ratio), some(sea_width * ratio * 2 / 3)]
    }
  }
}
