import test_tabs { css, wait }
import ./helpers { drag, is_water, open_sea }

with test_tabs

test "the instructions open and close" {
  tab = open_sea()
  tab.click("How to play")
  expect tab.is_visible("How the post works")
  tab.click("Back to the sea")
  expect not tab.is_visible("How the post works")
}

test "the page fits a phone, and land goes where it's put" {
  tab = open_sea()
  tab.resize(360, 740, pixel_ratio: 2.0)
  wait(1s)
  drag(tab, [(21, 2)])
  expect not is_water(tab, 21, 2) and is_water(tab, 20, 2)
  tab.click("Bottles")
  expect not tab.overflows_horizontally(css("html, .ledger"))
}

test "clicking about at random breaks nothing" {
  set_time_limit(5m)
  tab = open_sea()
  tab.run_random_steps(20)
  expect tab.title() == "Post by Ocean Current"
}
