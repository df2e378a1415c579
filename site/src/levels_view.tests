import test_tabs { css, wait }
import ./helpers {
  drag, forecasts, is_water, open_paused, open_sea, progress, remark, saved_sea, tally,
}

with test_tabs

test "a puzzle's stamp is earned when the letters arrive, and leads on to the next" {
  set_time_limit(2m)
  tab = open_sea()
  tab.click("No Reply")
  tab.click("Fast forward")
  drag(tab, [(5, 9)])
  expect forecasts(tab) == ["Letters wash up on Damson", "Letters wash up on Saffron"]
  expect progress(tab) == "0 of 2 islands with a pen pal" and not tab.is_visible("Next sea")
  expect test_tabs.becomes_true(8s, () => tab.is_visible("Next sea"))
  button = tab.bounding_box("Next sea")
  expect not tab.bounding_boxes(css(".toast")).any(toast => toast.overlaps(button))
  expect progress(tab) == "2 of 2 islands with a pen pal"
    and tab.is_visible("No Reply, stamp earned")
  tab.click("Next sea")
  expect tab.texts(css(".brief h2")) == ["The Edge of the World"] and tab.count(css(".earned")) == 1
  expect tab.is_disabled("Undo") and tab.is_visible("Waiting for the post")
}

test "a puzzle counts its land, and a stroke stops when that runs out" {
  tab = open_sea()
  expect tab.count(css(".land-left")) == 0
  tab.click("No Reply")
  expect tab.texts(css(".land-left")) == ["2 tiles left"]
  drag(tab, [(10, 3), (13, 3)])
  expect tab.texts(css(".land-left")) == ["0 tiles left"]
  expect remark(tab) == "You're out of land. Dig some up to use it again."
  expect not is_water(tab, 11, 3) and is_water(tab, 12, 3)
  tab.click("Dig")
  drag(tab, [(10, 3)])
  tab.click("No Reply")
  expect tab.texts(css(".land-left")) == ["1 tile left"]
}

test "in a puzzle, Move beach turns the beach of settlers, and not of a village that it began with" {
  tab = open_paused()
  tab.click("Anybody There?")
  drag(tab, [(18, 7), (19, 7), (19, 8), (18, 8)])
  expect helpers.island_names(tab) == ["Coralie", "Limone"]
  expect saved_sea(tab, level: :anybody_there).villages[1].facing == :west
  tab.click("Move beach")
  for tile in [(18, 7), (5, 7)] { drag(tab, [tile]) }
  expect remark(tab) == "That village likes its beach where it is."
  expect saved_sea(tab, level: :anybody_there).villages.map(village => village.facing)
    == [:north, :north]
}

test "in a puzzle, a first beach follows its coast when land is raised there" {
  tab = open_paused()
  tab.click("No Reply")
  drag(tab, [(19, 6)])
  tab.click("Pause")
  wait(1500ms)

  // Saffron's people have the number 9.
  expect saved_sea(tab, level: :no_reply).bottles[0] == :afloat(9, 19.5, 5.5)
  expect tab.texts(css(".land-left")) == ["1 tile left"]
}

test "digging up villages can earn the Open Sea's stamp, and Undo doesn't take it back" {
  set_time_limit(2m)
  tab = open_sea()
  wait(13s)
  tab.click("Pause")
  tab.click("Dig")
  drag(tab, helpers.all_of_iris_cay)
  wait(250ms)
  expect progress(tab) == "2 of 3 islands with a pen pal" and tab.count(css(".earned")) == 0
  drag(tab, helpers.all_of_rosehip)
  wait(250ms)
  expect progress(tab) == "2 of 2 islands with a pen pal"
  expect tab.is_visible("The Open Sea, stamp earned")
  for _ in 0..2 { tab.press("ctrl+z") }
  wait(250ms)
  expect progress(tab) == "2 of 4 islands with a pen pal"
  expect tab.is_visible("The Open Sea, stamp earned")
}

test "starting over asks first" {
  tab = open_sea()
  drag(tab, [(8, 2)])
  wait(1s)
  tab.click("Start over")
  tab.press("escape")
  expect not is_water(tab, 8, 2) and tally(tab) == ["4", "4", "0", "0"]
  tab.click("Start over")
  tab.click("Wash it away")
  expect is_water(tab, 8, 2) and tally(tab) == ["0", "0", "0", "0"] and tab.is_disabled("Undo")
}

test "Return of Post is won by two beaches once their letters arrive, and its stamp outlasts them" {
  set_time_limit(5m)
  tab = open_sea()
  tab.click("Return of Post")
  tab.click("Fast forward")
  wait(10s)
  expect progress(tab) == "0 of 4 villages writing both ways"
  expect tab.texts(css(".beaches-left, .land-left")) == ["2 beaches left"]
  drag(tab, [(10, 3)])
  expect remark(tab) == "This puzzle allows no new land." and is_water(tab, 10, 3)

  helpers.add_beaches(tab, [(5, 7), (21, 10), (3, 5)])
  expect remark(tab) == "You're out of beaches. Remove one to use it again."
  expect tab.texts(css(".beaches-left")) == ["0 beaches left"]
  wait(1s)
  expect progress(tab) == "0 of 4 villages writing both ways" and tab.count(css(".earned")) == 0
  expect test_tabs.becomes_true(15s, () => tab.is_visible("Return of Post, stamp earned"))
  expect progress(tab) == "4 of 4 villages writing both ways" and not tab.is_visible("Next sea")

  tab.click("Pause")
  drag(tab, [(5, 7)])
  expect progress(tab) == "2 of 4 villages writing both ways" and tab.count(css(".pen-pal")) == 4
  expect tab.texts(css(".beaches-left")) == ["1 beach left"] and tab.count(css(".earned")) == 1
}
