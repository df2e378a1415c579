// Adding extra beaches, and losing them.
import test_tabs { css, wait }
import ./helpers {
  add_beaches, drag, forecasts, is_water, open_paused, pixels, raise_square, remark, saved_beaches,
}

with test_tabs

test "a beach that's refused says why, and leaves nothing to undo" {
  set_time_limit(2m)
  tab = open_paused()
  tab.press("4")
  no_shore = "A beach needs water that shares a side with a village's island."
  for (tile, reason) in [
    ((16, 4), "That's land. A beach goes on the water beside it."),
    ((15, 3), no_shore),
    ((19, 5), "A village's first beach already launches from there."),
    ((12, 1), no_shore),
  ] {
    drag(tab, [tile])
    expect remark(tab) == reason and tab.is_disabled("Undo")
  }

  add_beaches(tab, [(17, 3), (16, 7), (14, 5)])
  expect remark(tab) == "That village has three beaches, which is all that it can keep."
  for _ in 0..2 { tab.click("Undo") }
  expect tab.is_disabled("Undo")

  tab.press("1")
  raise_square(tab, 7, 9)
  add_beaches(tab, [(9, 9)])
  expect remark(tab) == "That water is beside more than one village, and they won't share a beach."
  tab.click("Undo")
  expect tab.is_disabled("Undo")
  add_beaches(tab, [(9, 9)])
  tab.press("1")
  raise_square(tab, 7, 9)
  expect saved_beaches(tab) == [[], [], [(9, 9)], [], []]

  tab.click("No Reply")
  add_beaches(tab, [(17, 7)])
  expect remark(tab) == "This puzzle allows no extra beaches." and tab.is_disabled("Undo")
}

test "an edit takes away the beaches that it strands, and Undo brings them back" {
  set_time_limit(2m)
  tab = open_paused()
  add_beaches(tab, [(17, 3)])
  tab.press("2")
  drag(tab, [(17, 4)])
  expect saved_beaches(tab)[0] == [] and is_water(tab, 17, 4)
  tab.click("Undo")
  expect saved_beaches(tab)[0] == [(17, 3)] and not is_water(tab, 17, 4)
  tab.click("Redo")
  expect saved_beaches(tab)[0] == [] and is_water(tab, 17, 4)
  tab.click("Undo")
  for key in ["1", "2"] {
    tab.press(key)
    drag(tab, [(17, 3)])
    expect saved_beaches(tab)[0] == []
  }

  add_beaches(tab, [(4, 9)])
  tab.press("2")
  for x in 3..=5 {
    expect saved_beaches(tab)[1] == [(4, 9)]
    drag(tab, [(x, 7)])
  }

  expect saved_beaches(tab)[1] == [] and forecasts(tab).size == 4 and not is_water(tab, 4, 8)
}

test "with Add beach a finger previews as it slides, and uses the tile where it lets go" {
  tab = open_paused()
  tab.press("4")
  tab.resize(360, 740)
  wait(250ms)
  tab.finger_down(css(".sea"), pixels(tab, 16), pixels(tab, 7))
  tab.finger_down(css(".sea"), pixels(tab, 4), pixels(tab, 9), finger: 2)
  tab.finger_up(finger: 2)
  expect remark(tab) == "Letters from here would circle and reach nobody."
  tab.finger_move(css(".sea"), pixels(tab, 17), pixels(tab, 3))
  expect remark(tab) == "Letters from here would wash up on Limone." and tab.is_disabled("Undo")
  tab.finger_up()
  expect saved_beaches(tab) == [[(17, 3)], [], [], []]
}

test "a press with Add beach does nothing if it ends off the sea, or is cut short" {
  tab = open_paused()
  tab.press("4")
  tab.finger_down(css(".sea"), pixels(tab, 17), pixels(tab, 3))
  match each("slide off", "cancel", "undo") {
    "slide off" => {
      tab.finger_move(css(".sea"), pixels(tab, 17), -20.0)
      tab.finger_up()
    }
    "cancel" => tab.cancel_touch()
    else => {
      tab.press("ctrl+z")
      tab.finger_up()
    }
  }

  expect forecasts(tab).size == 4 and tab.is_disabled("Undo")
  expect remark(tab) == "Pick a marked tile to add a beach, or an extra beach to remove it."
}

test "the arrow keys and Enter add a beach, and remove it" {
  tab = open_paused()
  tab.press("4")
  tab.focus(css(".sea"))
  for key in ["down", "down", "enter"] { tab.press(key) }
  expect saved_beaches(tab)[2] == [(12, 9)] and remark(tab) == "Iris Cay has a new beach."
  tab.press("enter")
  expect saved_beaches(tab)[2] == [] and remark(tab).starts_with("Letters from here would")
}

test "a right click digs while Add beach stays picked" {
  tab = open_paused()
  add_beaches(tab, [(17, 3)])
  helpers.point_at(tab, 17, 4)
  tab.right_click(css(".sea"))
  expect is_water(tab, 17, 4) and saved_beaches(tab)[0] == [] and helpers.is_on(tab, "Add beach")
}
