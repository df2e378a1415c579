// Strokes, previews and Undo, by mouse, finger and key.
import test_tabs { BrowserTab, css, wait }
import ./helpers {
  drag, has_dots, is_water, open_paused, open_sea, pixels, remark, roof_at, saved_sea,
}

with test_tabs

// The open sea starts with no land in this row.
fn land_in_row_2(tab: BrowserTab) -> List<Int> {
  [7, 8, 9, 10, 11, 12].filter(x => not is_water(tab, x, 2))
}

test "a quick drag leaves no gaps, draws settlers when it ends, and is undone as one step" {
  tab = open_sea()
  expect tab.is_disabled("Undo")
  drag(tab, [(8, 2), (11, 2)])
  expect land_in_row_2(tab) == [8, 9, 10, 11] and roof_at(tab, 10, 2) == :cobalt
  tab.click("Undo")
  expect land_in_row_2(tab).is_empty() and tab.is_disabled("Undo")
  tab.click("Redo")
  expect land_in_row_2(tab) == [8, 9, 10, 11] and roof_at(tab, 10, 2) == :cobalt
}

test "land is dug with the shovel, or with a right click" {
  tab = open_sea()
  drag(tab, [(8, 2), (10, 2)])
  helpers.point_at(tab, 10, 2)
  tab.right_click(css(".sea"))
  expect land_in_row_2(tab) == [8, 9]
  tab.press("2")
  drag(tab, [(8, 2)])
  expect land_in_row_2(tab) == [9]
}

test "a refused tile says why, and leaves nothing to undo" {
  tab = open_sea()
  drag(tab, [(8, 0)])
  expect remark(tab) == "That's too near the edge of the world to build on."
  expect is_water(tab, 8, 0) and tab.is_disabled("Undo")
  drag(tab, [(6, 5), (14, 5)])
  expect remark(tab) == "That would join two villages, and then who would write?"
  expect not is_water(tab, 13, 5) and is_water(tab, 14, 5)
}

test "pointing says what a click would do, and the click does it" {
  tab = open_sea()
  tab.click("Move beach")
  helpers.point_at(tab, 4, 6)
  expect remark(tab) == "Limone's letters would circle and reach nobody."
  drag(tab, [(4, 6), (5, 6), (5, 7)])
  tab.hover("Undo")
  wait(300ms)
  expect has_dots(tab, :amber, 4.5, 9.5) and not has_dots(tab, :amber, 10.9, 3.3)
}

test "pointing draws where a track would go, until the pointer leaves" {
  tab = open_sea()
  tab.click("Move beach")

  // Iris Cay's next beach launches from here.
  (x, y) = (13.5, 10.5)
  helpers.point_at(tab, 11, 10)
  wait(300ms)
  expect helpers.color_at(tab, "#traffic", x, y).a > 150
  tab.hover("Dig")
  wait(300ms)
  expect helpers.color_at(tab, "#traffic", x, y).a < 100
}

test "Undo in the middle of a stroke ends it, and takes it back" {
  tab = open_sea()
  helpers.point_at(tab, 8, 2)
  tab.pointer_down()
  helpers.point_at(tab, 9, 2)
  tab.press("ctrl+z")
  helpers.point_at(tab, 11, 2)
  tab.pointer_up()
  expect land_in_row_2(tab).is_empty()
}

test "a second finger is ignored, and an interrupted touch keeps what it drew" {
  tab = open_sea()
  tab.finger_down(css(".sea"), pixels(tab, 7), pixels(tab, 2))
  tab.finger_down(css(".sea"), pixels(tab, 12), pixels(tab, 2), finger: 2)
  tab.finger_up(finger: 2)
  tab.finger_move(css(".sea"), pixels(tab, 8), pixels(tab, 2))
  tab.cancel_touch()
  drag(tab, [(10, 2)])
  expect land_in_row_2(tab) == [7, 8, 10]
}

test "the arrow keys and Enter place land" {
  tab = open_sea()
  tab.focus(css(".sea"))
  for key in ["up", "up", "up", "right", "enter"] { tab.press(key) }
  expect not is_water(tab, 13, 6) and is_water(tab, 12, 6)
}

test "the arrow keys go on from the tile that's pointed at, and the space bar uses the tool" {
  tab = open_paused()
  before = saved_sea(tab).land
  tab.focus(css(".sea"))
  helpers.point_at(tab, 9, 2)
  for key in ["right", "space"] { tab.press(key) }
  expect saved_sea(tab).land.filter(tile => not before.has(tile)) == [(10, 2)]
}

test "Undo goes back 200 steps, and no further" {
  set_time_limit(5m)
  tab = open_paused()
  drag(tab, [(9, 2)])
  tab.press("3")
  helpers.point_at(tab, 16, 5)
  for _ in 0..200 { tab.press("enter") }
  for _ in 0..199 { tab.press("ctrl+z") }
  expect tab.is_enabled("Undo") and saved_sea(tab).villages[0].facing == :south
  tab.click("Undo")
  expect tab.is_disabled("Undo") and saved_sea(tab).villages[0].facing == :east
  expect not is_water(tab, 9, 2)
}
