import random
import test_tabs { BrowserTab, css, wait }
import ./helpers {
  add_beaches, drag, fill_sea, forecasts, has_dots, is_water, open_paused, open_sea, pixels,
  raise_square, remark, roof_at, saved_beaches, saved_sea,
}
import ./rules/saved { SavedVillage }

with test_tabs

// The open sea starts with no land in this row.
fn land_in_row_2(tab: BrowserTab) -> List<Int> {
  [7, 8, 9, 10, 11, 12].filter(x => not is_water(tab, x, 2))
}

test "a quick drag leaves no gaps, draws settlers when it ends, and is undone as one step" {
  tab = open_sea()
  expect tab.is_disabled("Undo")
  drag(tab, [(8, 2), (11, 2)])
  expect land_in_row_2(tab) == [8, 9, 10, 11] and roof_at(tab, 10, 2) == :cobalt
  tab.click("Undo")
  expect land_in_row_2(tab).is_empty() and tab.is_disabled("Undo")
  tab.click("Redo")
  expect land_in_row_2(tab) == [8, 9, 10, 11] and roof_at(tab, 10, 2) == :cobalt
}

test "land is dug with the shovel, or with a right click" {
  tab = open_sea()
  drag(tab, [(8, 2), (10, 2)])
  helpers.point_at(tab, 10, 2)
  tab.right_click(css(".sea"))
  expect land_in_row_2(tab) == [8, 9]
  tab.press("2")
  drag(tab, [(8, 2)])
  expect land_in_row_2(tab) == [9]
}

test "a refused tile says why, and leaves nothing to undo" {
  tab = open_sea()
  drag(tab, [(8, 0)])
  expect helpers.remark(tab) == "That's too near the edge of the world to build on."
  expect is_water(tab, 8, 0) and tab.is_disabled("Undo")
  drag(tab, [(6, 5), (14, 5)])
  expect helpers.remark(tab) == "That would join two villages, and then who would write?"
  expect not is_water(tab, 13, 5) and is_water(tab, 14, 5)
}

test "pointing says what a click would do, and the click does it" {
  tab = open_sea()
  tab.click("Move beach")
  helpers.point_at(tab, 4, 6)
  expect helpers.remark(tab) == "Limone's letters would circle and reach nobody."
  drag(tab, [(4, 6), (5, 6), (5, 7)])
  tab.hover("Undo")
  wait(300ms)
  expect has_dots(tab, :amber, 4.5, 9.5) and not has_dots(tab, :amber, 10.9, 3.3)
}

test "pointing draws where a track would go, until the pointer leaves" {
  tab = open_sea()
  tab.click("Move beach")

  // Iris Cay's next beach launches from here.
  (x, y) = (13.5, 10.5)
  helpers.point_at(tab, 11, 10)
  wait(300ms)
  expect helpers.color_at(tab, "#traffic", x, y).a > 150
  tab.hover("Dig")
  wait(300ms)
  expect helpers.color_at(tab, "#traffic", x, y).a < 100
}

test "Undo in the middle of a stroke ends it, and takes it back" {
  tab = open_sea()
  helpers.point_at(tab, 8, 2)
  tab.pointer_down()
  helpers.point_at(tab, 9, 2)
  tab.press("ctrl+z")
  helpers.point_at(tab, 11, 2)
  tab.pointer_up()
  expect land_in_row_2(tab).is_empty()
}

test "a second finger is ignored, and an interrupted touch keeps what it drew" {
  tab = open_sea()
  tab.finger_down(css(".sea"), pixels(tab, 7), pixels(tab, 2))
  tab.finger_down(css(".sea"), pixels(tab, 12), pixels(tab, 2), finger: 2)
  tab.finger_up(finger: 2)
  tab.finger_move(css(".sea"), pixels(tab, 8), pixels(tab, 2))
  tab.cancel_touch()
  drag(tab, [(10, 2)])
  expect land_in_row_2(tab) == [7, 8, 10]
}

test "the arrow keys and Enter place land" {
  tab = open_sea()
  tab.focus(css(".sea"))
  for key in ["up", "up", "up", "right", "enter"] { tab.press(key) }
  expect not is_water(tab, 13, 6) and is_water(tab, 12, 6)
}

const full_hint = "This sea holds eight villages, so new land stays bare rock."

test "a sea with eight villages says that new land stays bare, and it does" {
  tab = open_sea()
  fill_sea(tab)
  expect tab.count(css(".island")) == 8 and helpers.remark(tab) == full_hint
  raise_square(tab, 13, 13)
  expect tab.count(css(".island")) == 8 and not is_water(tab, 13, 13)
}

test "as villages come and go, the hint promises settlers just when a new island draws them" {
  set_time_limit(3m)
  tab = open_paused()
  for i, (x, y) in helpers.filling_squares[..] + [(13, 13), (2, 12), (13, 1)] {
    // The sea is full by now, so this makes room for just one more.
    if i == 5 {
      tab.click("Undo")
      tab.click("Dig")
      drag(tab, [(2, 2), (3, 2), (3, 3), (2, 3)])
      tab.click("Raise land")
    }

    (hint, villages) = (helpers.remark(tab), tab.count(css(".island")))
    raise_square(tab, x, y)
    is_settled = tab.count(css(".island")) > villages
    expect hint.contains("draw settlers") == is_settled and (hint == full_hint) != is_settled
  }
}

test "a beach that's refused says why, and leaves nothing to undo" {
  set_time_limit(2m)
  tab = open_paused()
  tab.press("4")
  no_shore = "A beach needs water that shares a side with a village's island."
  for (tile, reason) in [
    ((16, 4), "That's land. A beach goes on the water beside it."),
    ((15, 3), no_shore),
    ((19, 5), "A village's first beach already launches from there."),
    ((12, 1), no_shore),
  ] {
    drag(tab, [tile])
    expect remark(tab) == reason and tab.is_disabled("Undo")
  }

  add_beaches(tab, [(17, 3), (16, 7), (14, 5)])
  expect remark(tab) == "That village has three beaches, which is all that it can keep."
  for _ in 0..2 { tab.click("Undo") }
  expect tab.is_disabled("Undo")

  tab.press("1")
  raise_square(tab, 7, 9)
  add_beaches(tab, [(9, 9)])
  expect remark(tab) == "That water is beside more than one village, and they won't share a beach."
  tab.click("Undo")
  expect tab.is_disabled("Undo")
  add_beaches(tab, [(9, 9)])
  tab.press("1")
  raise_square(tab, 7, 9)
  expect saved_beaches(tab) == [[], [], [(9, 9)], [], []]

  tab.click("No Reply")
  add_beaches(tab, [(17, 7)])
  expect remark(tab) == "This puzzle allows no extra beaches." and tab.is_disabled("Undo")
}

test "an edit takes away the beaches that it strands, and Undo brings them back" {
  set_time_limit(2m)
  tab = open_paused()
  add_beaches(tab, [(17, 3)])
  tab.press("2")
  drag(tab, [(17, 4)])
  expect saved_beaches(tab)[0] == [] and is_water(tab, 17, 4)
  tab.click("Undo")
  expect saved_beaches(tab)[0] == [(17, 3)] and not is_water(tab, 17, 4)
  tab.click("Redo")
  expect saved_beaches(tab)[0] == [] and is_water(tab, 17, 4)
  tab.click("Undo")
  for key in ["1", "2"] {
    tab.press(key)
    drag(tab, [(17, 3)])
    expect saved_beaches(tab)[0] == []
  }

  add_beaches(tab, [(4, 9)])
  tab.press("2")
  for x in 3..=5 {
    expect saved_beaches(tab)[1] == [(4, 9)]
    drag(tab, [(x, 7)])
  }

  expect saved_beaches(tab)[1] == [] and forecasts(tab).size == 4 and not is_water(tab, 4, 8)
}

test "with Add beach a finger previews as it slides, and uses the tile where it lets go" {
  tab = open_paused()
  tab.press("4")
  tab.resize(360, 740)
  wait(250ms)
  tab.finger_down(css(".sea"), pixels(tab, 16), pixels(tab, 7))
  tab.finger_down(css(".sea"), pixels(tab, 4), pixels(tab, 9), finger: 2)
  tab.finger_up(finger: 2)
  expect remark(tab) == "Letters from here would circle and reach nobody."
  tab.finger_move(css(".sea"), pixels(tab, 17), pixels(tab, 3))
  expect remark(tab) == "Letters from here would wash up on Limone." and tab.is_disabled("Undo")
  tab.finger_up()
  expect saved_beaches(tab) == [[(17, 3)], [], [], []]
}

test "a press with Add beach does nothing if it ends off the sea, or is cut short" {
  tab = open_paused()
  tab.press("4")
  tab.finger_down(css(".sea"), pixels(tab, 17), pixels(tab, 3))
  match each("slide off", "cancel", "undo") {
    "slide off" => {
      tab.finger_move(css(".sea"), pixels(tab, 17), -20.0)
      tab.finger_up()
    }
    "cancel" => tab.cancel_touch()
    else => {
      tab.press("ctrl+z")
      tab.finger_up()
    }
  }

  expect forecasts(tab).size == 4 and tab.is_disabled("Undo")
  expect remark(tab) == "Pick a marked tile to add a beach, or an extra beach to remove it."
}

test "the arrow keys and Enter add a beach, and remove it" {
  tab = open_paused()
  tab.press("4")
  tab.focus(css(".sea"))
  for key in ["down", "down", "enter"] { tab.press(key) }
  expect saved_beaches(tab)[2] == [(12, 9)] and remark(tab) == "Iris Cay has a new beach."
  tab.press("enter")
  expect saved_beaches(tab)[2] == [] and remark(tab).starts_with("Letters from here would")
}

test "a new beach is announced until the player points at another tile" {
  tab = open_paused()
  add_beaches(tab, [(17, 3)])
  expect remark(tab) == "Coralie has a new beach."
  tab.point_at(css(".sea"), pixels(tab, 17) + 5.0, pixels(tab, 3))
  wait(1s)
  expect remark(tab) == "Coralie has a new beach."
  helpers.point_at(tab, 16, 7)
  expect remark(tab) == "Letters from here would circle and reach nobody."
  helpers.point_at(tab, 17, 3)
  expect remark(tab) == "Coralie would lose beach 2."
}

test "a new beach is announced after the finger has lifted, until the player does something else" {
  set_time_limit(2m)
  tab = open_paused()
  tab.press("4")
  helpers.rename(tab, "Coralie", "Home")
  tab.finger_down(css(".sea"), pixels(tab, 17), pixels(tab, 3))
  tab.finger_up()
  expect remark(tab) == "Home has a new beach."
  match each("press again", "shortcut", "undo and redo", "open a book", "tab away") {
    "press again" => tab.finger_down(css(".sea"), pixels(tab, 17), pixels(tab, 3))
    "shortcut" => tab.press("p")
    "undo and redo" => for key in ["ctrl+z", "ctrl+shift+z"] { tab.press(key) }
    "open a book" => tab.tap("Bottles")
    else => tab.press("tab")
  }

  expect not remark(tab).contains("new beach") and saved_beaches(tab)[0] == [(17, 3)]
}

// No hand is quite still, so this moves the pointer a pixel from where it went down in the window.
fn click_while(tab: BrowserTab, x: Int, y: Int, upset: fn()) {
  helpers.point_at(tab, x, y)
  (before, across, down) = (tab.bounding_box(css(".sea")), pixels(tab, x), pixels(tab, y))
  tab.pointer_down()
  upset()
  wait(250ms)
  after = tab.bounding_box(css(".sea"))
  expect after != before
  tab.point_at(css(".sea"), before.x + across - after.x + 1.0, before.y + down - after.y)
  tab.pointer_up()
}

test "a click that shortens the island list, and so scrolls the page, raises just its own tile" {
  tab = open_paused()
  add_beaches(tab, [(17, 3)])
  tab.press("1")
  tab.resize(600, 1120)
  tab.scroll_by(css(".sea"), 0.0, 1000.0)
  click_while(tab, 17, 3, () => {})
  expect not is_water(tab, 17, 3) and is_water(tab, 17, 2)
}

test "however the sea moves while the button is down, a click does what it does on a still sea" {
  set_time_limit(3m)
  var dice = random.new(each(1, 2, 3))
  tab = open_paused()
  for (key, x, y) in [("1", 9, 2), ("2", 4, 6), ("4", 5, 4)] {
    tab.resize(1280, 800)
    tab.press(key)
    drag(tab, [(x, y)])
    wanted = saved_chart(tab)
    tab.press("ctrl+z")
    expect saved_chart(tab) != wanted
    (width, height) = (700 + dice.below(1200), 500 + dice.below(280))
    click_while(tab, x, y, () => tab.resize(width, height))
    expect saved_chart(tab) == wanted
  }
}

fn saved_chart(tab: BrowserTab) -> (List<(grid.Column, grid.Row)>, List<SavedVillage>) {
  sea = saved_sea(tab)
  (sea.land, sea.villages)
}

// The number of each village's people, and the column and row of its home.
fn saved_homes(tab: BrowserTab) -> List<(Int, Int, Int)> {
  saved_sea(tab).villages.map(village => (Int(village.people), Int(village.x), Int(village.y)))
}

test "a village that's cut off by a channel moves to the larger piece, with its name and pen pal" {
  set_time_limit(3m)
  tab = open_sea()
  wait(15500ms)
  tab.click("Pause")
  helpers.rename(tab, "Coralie", "Mum")
  tab.click("Dig")
  ending = each("reload", "drag on", "undo")
  drag(tab, if ending == "drag on" { [(16, 4), (16, 6), (15, 5)] } else { [(16, 4), (16, 6)] })
  if ending == "reload" { tab.reload() }
  if ending == "undo" { tab.click("Undo") }

  expect helpers.island_names(tab) == ["Mum", "Limone", "Iris Cay", "Rosehip"]
  expect tab.texts(css(".pen-pal b")) == ["Pen pal: Limone", "Pen pal: Mum"]
  expect saved_homes(tab)[0] == if ending == "undo" { (0, 16, 5) } else { (0, 17, 5) }
  expect roof_at(tab, 17, 5) == :coral
  expect [(17, 4), (18, 5), (17, 6)].all(((x, y)) => not is_water(tab, x, y))
  expect [4, 5, 6].all(y => is_water(tab, 16, y) == (ending != "undo"))
  expect is_water(tab, 15, 5) == (ending == "drag on")
}

test "a village that moves to the larger piece keeps the beaches there, as the preview says" {
  tab = open_paused()
  add_beaches(tab, [(14, 5), (18, 4)])
  tab.press("2")
  for y in [4, 5] { drag(tab, [(16, y)]) }
  helpers.point_at(tab, 16, 6)
  expect forecasts(tab)[2] != "Beach 3: letters wash up on Limone"
  expect remark(tab)
    == "Coralie would lose beach 2. Coralie's letters from beach 3 would wash up on Limone."
  drag(tab, [(16, 6)])
  expect saved_beaches(tab) == [[(18, 4)], [], [], []]
  expect forecasts(tab)[1] == "Beach 2: letters wash up on Limone"
}

test "a village stays on a piece that ties for largest, and settlers take the one that it doesn't" {
  (west_end, bluefjord, emberly) = each((6, 12, 7), (5, 9, 12))
  tab = open_paused()
  drag(tab, [(11, 2), (14, 2)])
  expect saved_homes(tab)[4] == (4, 12, 2)
  drag(tab, [(10, 2), (west_end, 2)])
  tab.press("2")
  drag(tab, [(10, 2)])
  expect helpers.island_names(tab)[4..] == ["Bluefjord", "Emberly"]
  expect saved_homes(tab)[4..] == [(4, bluefjord, 2), (5, emberly, 2)]
}

test "pointing Dig at a village's last tile says that it would leave, and at other land doesn't" {
  set_time_limit(2m)
  tab = open_paused()
  drag(tab, [(9, 2)])
  tab.press("2")
  for tile in [(10, 9), (11, 9), (10, 10), (11, 10)] { drag(tab, [tile]) }
  helpers.point_at(tab, 12, 10)
  expect remark(tab).starts_with("Iris Cay would leave the sea.")
  for (x, y) in [(4, 8), (9, 2)] {
    helpers.point_at(tab, x, y)
    expect not remark(tab).contains("leave")
  }
}
