// How long the words under the sea stay.
import test_tabs { css, wait }
import ./helpers { add_beaches, drag, open_paused, pixels, point_at, remark, rename, saved_beaches }

with test_tabs

test "a refusal stays until the player points at another tile, picks a tool or undoes" {
  set_time_limit(2m)
  refusal = "That's too near the edge of the world to build on."
  hint = "A lone rock steers the current. Four tiles together draw settlers."
  tab = open_paused()
  drag(tab, [(8, 0)])
  tab.hover(css("h1"))
  expect remark(tab) == refusal
  tab.click("Bottles")
  expect remark(tab) == refusal
  for _ in 0..2 {
    tab.press("p")
    expect remark(tab) == refusal
  }

  point_at(tab, 9, 0)
  expect remark(tab) == hint
  for key in ["1", "ctrl+z"] {
    drag(tab, [(8, 0)])
    expect remark(tab) == refusal
    tab.press(key)
    expect remark(tab) == hint
  }
}

test "a new beach is announced until the player points at another tile" {
  tab = open_paused()
  add_beaches(tab, [(17, 3)])
  expect remark(tab) == "Coralie has a new beach."
  tab.point_at(css(".sea"), pixels(tab, 17) + 5.0, pixels(tab, 3))
  wait(1s)
  expect remark(tab) == "Coralie has a new beach."
  point_at(tab, 16, 7)
  expect remark(tab) == "Letters from here would circle and reach nobody."
  point_at(tab, 17, 3)
  expect remark(tab) == "Coralie would lose beach 2."
}

test "a new beach is announced after the finger has lifted, until the player does something else" {
  set_time_limit(2m)
  tab = open_paused()
  tab.press("4")
  rename(tab, "Coralie", "Home")
  tab.finger_down(css(".sea"), pixels(tab, 17), pixels(tab, 3))
  tab.finger_up()
  expect remark(tab) == "Home has a new beach."
  match each("press again", "shortcut", "undo and redo", "open a book", "tab away") {
    "press again" => tab.finger_down(css(".sea"), pixels(tab, 17), pixels(tab, 3))
    "shortcut" => tab.press("p")
    "undo and redo" => for key in ["ctrl+z", "ctrl+shift+z"] { tab.press(key) }
    "open a book" => tab.tap("Bottles")
    else => tab.press("tab")
  }

  expect not remark(tab).contains("new beach") and saved_beaches(tab)[0] == [(17, 3)]
}
