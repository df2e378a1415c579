import test_tabs { BrowserTab, css, wait }
import ./helpers { drag, has_dots, is_water, open_sea, pixels, raise_square, roof_at }

with test_tabs

// The open sea starts with no land in this row.
fn land_in_row_2(tab: BrowserTab) -> List<Int> {
  [7, 8, 9, 10, 11, 12].filter(x => not is_water(tab, x, 2))
}

test "a quick drag leaves no gaps, draws settlers when it ends, and is undone as one step" {
  tab = open_sea()
  expect tab.is_disabled("Undo")
  drag(tab, [(8, 2), (11, 2)])
  expect land_in_row_2(tab) == [8, 9, 10, 11] and roof_at(tab, 10, 2) == :cobalt
  tab.click("Undo")
  expect land_in_row_2(tab).is_empty() and tab.is_disabled("Undo")
  tab.click("Redo")
  expect land_in_row_2(tab) == [8, 9, 10, 11] and roof_at(tab, 10, 2) == :cobalt
}

test "land is dug with the shovel, or with a right click" {
  tab = open_sea()
  drag(tab, [(8, 2), (10, 2)])
  helpers.point_at(tab, 10, 2)
  tab.right_click(css(".sea"))
  expect land_in_row_2(tab) == [8, 9]
  tab.press("2")
  drag(tab, [(8, 2)])
  expect land_in_row_2(tab) == [9]
}

test "a refused tile says why, and leaves nothing to undo" {
  tab = open_sea()
  drag(tab, [(8, 0)])
  expect helpers.remark(tab) == "That's too near the edge of the world to build on."
  expect is_water(tab, 8, 0) and tab.is_disabled("Undo")
  drag(tab, [(6, 5), (14, 5)])
  expect helpers.remark(tab) == "That would join two villages, and then who would write?"
  expect not is_water(tab, 13, 5) and is_water(tab, 14, 5)
}

test "pointing says what a click would do, and the click does it" {
  tab = open_sea()
  tab.click("Move beach")
  helpers.point_at(tab, 4, 6)
  expect helpers.remark(tab) == "Limone's letters would circle and reach nobody."
  drag(tab, [(4, 6), (5, 6), (5, 7)])
  tab.hover("Undo")
  wait(300ms)
  expect has_dots(tab, :amber, 4.5, 9.5) and not has_dots(tab, :amber, 10.9, 3.3)
}

test "pointing draws where a track would go, until the pointer leaves" {
  tab = open_sea()
  tab.click("Move beach")

  // Iris Cay's next beach launches from here.
  (x, y) = (13.5, 10.5)
  helpers.point_at(tab, 11, 10)
  wait(300ms)
  expect helpers.color_at(tab, "#traffic", x, y).a > 150
  tab.hover("Dig")
  wait(300ms)
  expect helpers.color_at(tab, "#traffic", x, y).a < 100
}

test "Undo in the middle of a stroke ends it, and takes it back" {
  tab = open_sea()
  helpers.point_at(tab, 8, 2)
  tab.pointer_down()
  helpers.point_at(tab, 9, 2)
  tab.press("ctrl+z")
  helpers.point_at(tab, 11, 2)
  tab.pointer_up()
  expect land_in_row_2(tab).is_empty()
}

test "a second finger is ignored, and an interrupted touch keeps what it drew" {
  tab = open_sea()
  tab.finger_down(css(".sea"), pixels(tab, 7), pixels(tab, 2))
  tab.finger_down(css(".sea"), pixels(tab, 12), pixels(tab, 2), finger: 2)
  tab.finger_up(finger: 2)
  tab.finger_move(css(".sea"), pixels(tab, 8), pixels(tab, 2))
  tab.cancel_touch()
  drag(tab, [(10, 2)])
  expect land_in_row_2(tab) == [7, 8, 10]
}

test "the arrow keys and Enter place land" {
  tab = open_sea()
  tab.focus(css(".sea"))
  for key in ["up", "up", "up", "right", "enter"] { tab.press(key) }
  expect not is_water(tab, 13, 6) and is_water(tab, 12, 6)
}

const full_hint = "This sea holds eight villages, so new land stays bare rock."

test "a sea with eight villages says that new land stays bare, and it does" {
  tab = open_sea()
  for (x, y) in [(2, 2), (9, 2), (20, 1), (6, 12)] { raise_square(tab, x, y) }
  expect tab.count(css(".island")) == 8 and helpers.remark(tab) == full_hint
  raise_square(tab, 13, 13)
  expect tab.count(css(".island")) == 8 and not is_water(tab, 13, 13)
}

test "as villages come and go, the hint promises settlers just when a new island draws them" {
  set_time_limit(3m)
  tab = open_sea()
  tab.click("Pause")
  for i, (x, y) in [(2, 2), (9, 2), (20, 1), (6, 12), (13, 13), (2, 12), (13, 1)] {
    // The sea is full by now, so this makes room for just one more.
    if i == 5 {
      tab.click("Undo")
      tab.click("Dig")
      drag(tab, [(2, 2), (3, 2), (3, 3), (2, 3)])
      tab.click("Raise land")
    }

    (hint, villages) = (helpers.remark(tab), tab.count(css(".island")))
    raise_square(tab, x, y)
    is_settled = tab.count(css(".island")) > villages
    expect hint.contains("draw settlers") == is_settled and (hint == full_hint) != is_settled
  }
}
