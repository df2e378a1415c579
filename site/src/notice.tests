// How long the words under the sea stay.
import test_tabs { css, wait }
import ./helpers { add_beaches, open_paused, pixels, point_at, remark, rename, saved_beaches }

with test_tabs

test "a new beach is announced until the player points at another tile" {
  tab = open_paused()
  add_beaches(tab, [(17, 3)])
  expect remark(tab) == "Coralie has a new beach."
  tab.point_at(css(".sea"), pixels(tab, 17) + 5.0, pixels(tab, 3))
  wait(1s)
  expect remark(tab) == "Coralie has a new beach."
  point_at(tab, 16, 7)
  expect remark(tab) == "Letters from here would circle and reach nobody."
  point_at(tab, 17, 3)
  expect remark(tab) == "Coralie would lose beach 2."
}

test "a new beach is announced after the finger has lifted, until the player does something else" {
  set_time_limit(2m)
  tab = open_paused()
  tab.press("4")
  rename(tab, "Coralie", "Home")
  tab.finger_down(css(".sea"), pixels(tab, 17), pixels(tab, 3))
  tab.finger_up()
  expect remark(tab) == "Home has a new beach."
  match each("press again", "shortcut", "undo and redo", "open a book", "tab away") {
    "press again" => tab.finger_down(css(".sea"), pixels(tab, 17), pixels(tab, 3))
    "shortcut" => tab.press("p")
    "undo and redo" => for key in ["ctrl+z", "ctrl+shift+z"] { tab.press(key) }
    "open a book" => tab.tap("Bottles")
    else => tab.press("tab")
  }

  expect not remark(tab).contains("new beach") and saved_beaches(tab)[0] == [(17, 3)]
}
