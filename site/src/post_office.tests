import test_tabs { css, wait }
import ./helpers {
  add_beaches, drag, forecasts, island_names, open_paused, open_sea, progress, saved_beaches, tally,
}

// Everyone writes at 1, 6, 11 seconds and so on. A letter takes 11.8 seconds from Coralie to Limone
// and 6.2 back. Rosehip's is lost after 3.2, and Iris Cay's circles, so it writes only twice.
with test_tabs

test "every bottle is counted and listed once, as afloat, delivered or lost" {
  tab = open_sea()
  tab.click("Bottles")
  expect tally(tab) == ["0", "0", "0", "0"] and tab.is_visible("No bottle has been launched yet.")
  wait(8s)
  expect tab.texts(css(".tally dt")) == ["Launched", "Afloat", "Delivered", "Lost"]
  expect tally(tab) == ["8", "6", "1", "1"]
  wait(5s)
  expect tally(tab) == ["11", "6", "3", "2"]
  expect tab.texts(css("tbody tr")).filter(row => row != "") == [
    "11 Rosehip Afloat",
    "10 Limone Afloat",
    "9 Coralie Afloat",
    "8 Rosehip Lost over the edge",
    "7 Iris Cay Afloat",
    "6 Limone Delivered to Coralie",
    "5 Coralie Afloat",
    "4 Rosehip Lost over the edge",
    "3 Iris Cay Afloat",
    "2 Limone Delivered to Coralie",
    "1 Coralie Delivered to Limone",
  ]
}

test "the islands say where their letters go, and are pen pals after one has arrived each way" {
  tab = open_sea()
  expect island_names(tab) == ["Coralie", "Limone", "Iris Cay", "Rosehip"]
  expect forecasts(tab) == [
    "Letters wash up on Limone",
    "Letters wash up on Coralie",
    "Letters circle and reach nobody",
    "Letters go over the edge",
  ]
  wait(10s)
  expect tab.texts(css(".contact")) == ["Limone 0 to, 1 from", "Coralie 1 to, 0 from"]
  wait(10s)
  expect tab.texts(css(".contact")) == [
    "Pen pal: Limone 2 to, 3 from Borrowed yellow roofs, lemon trees and the striped flag",
    "Pen pal: Coralie 3 to, 2 from Borrowed red roofs and palms",
  ]
}

test "Pause stops the post, and Fast forward runs it three times as fast" {
  tab = open_paused()
  wait(5s)
  expect tally(tab) == ["0", "0", "0", "0"]
  tab.click("Fast forward")
  wait(2500ms)
  expect tally(tab) == ["8", "6", "1", "1"]
}

test "a bottle that's caught during a pause washes up when the pause ends" {
  set_time_limit(2m)
  tab = open_sea()
  tab.click("Three's Company")
  wait(11500ms)
  tab.click("Pause")
  tab.click("Bottles")
  drag(tab, [(18, 12)])
  wait(1s)
  expect tab.texts(css("tbody tr")).has("1 Madder Afloat")
  tab.click("Pause")
  wait(250ms)
  expect tab.texts(css("tbody tr")).has("1 Madder Delivered to Heather")
}

test "letters that lie still by the beach aren't said to circle" {
  tab = open_sea()
  drag(tab, [(13, 6), (14, 6), (14, 7), (13, 7)])
  tab.click("Move beach")
  drag(tab, [(16, 5)])
  expect helpers.remark(tab) == "Coralie's letters would lie still by the beach."
  drag(tab, [(16, 5)])
  expect forecasts(tab)[0] == "Letters lie still by the beach"
  expect forecasts(tab)[2] == "Letters circle and reach nobody"
}

test "a second beach keeps up a second friendship" {
  set_time_limit(3m)
  tab = open_paused()
  helpers.raise_square(tab, 6, 12)
  tab.click("Add beach")
  helpers.point_at(tab, 2, 6)
  expect helpers.remark(tab) == "Letters from here would wash up on Bluefjord."
  drag(tab, [(2, 6)])
  tab.click("Pause")
  expect forecasts(tab)[1..3]
    == ["Beach 1: letters wash up on Coralie", "Beach 2: letters wash up on Bluefjord"]

  limones_pals = css(".island:nth-child(2) .pen-pal b")
  wait(18500ms)
  expect tab.texts(limones_pals) == ["Pen pal: Coralie"]
  wait(3s)
  expect tab.texts(limones_pals) == ["Pen pal: Coralie", "Pen pal: Bluefjord"]
  expect progress(tab) == "3 of 5 islands with a pen pal"
}

test "three idle beaches wait at six bottles, and keep their numbers across a reload" {
  set_time_limit(3m)
  tab = open_paused()
  add_beaches(tab, [(9, 9), (13, 10)])
  tab.click("Pause")
  tab.click("Bottles")
  wait(1s)
  expect tab.texts(css("tbody tr")).filter(row => row != "").reversed() == [
    "1 Coralie Afloat",
    "2 Limone Afloat",
    "3 Iris Cay Afloat",
    "4 Iris Cay Afloat",
    "5 Iris Cay Afloat",
    "6 Rosehip Afloat",
  ]
  wait(14s)
  expect tally(tab) == ["15", "9", "3", "3"]
  tab.reload()
  expect tally(tab) == ["15", "9", "3", "3"] and saved_beaches(tab)[2] == [(9, 9), (13, 10)]
  expect forecasts(tab)[2..5] == [1, 2, 3].map(n => "Beach {n}: letters circle and reach nobody")
  add_beaches(tab, [(9, 9)])
  helpers.point_at(tab, 13, 10)
  expect forecasts(tab).size == 5 and helpers.remark(tab) == "Iris Cay would lose beach 2."
}

test "a bottle is still listed and delivered after its beach has gone" {
  set_time_limit(3m)
  tab = open_paused()
  add_beaches(tab, [(17, 3)])
  tab.click("Pause")
  wait(2500ms)
  drag(tab, [(17, 3)])
  expect forecasts(tab)[..2] == ["Letters wash up on Limone", "Letters wash up on Coralie"]
  tab.click("Bottles")
  wait(10s)
  expect tab.texts(css("tbody tr")).has("2 Coralie Afloat")
  wait(1500ms)
  expect tab.texts(css("tbody tr")).has("2 Coralie Delivered to Limone")
  wait(1s)
  expect tally(tab) == ["12", "5", "4", "3"]
}

test "two beaches can share a tile, and Add beach removes just the extra one" {
  tab = open_paused()
  add_beaches(tab, [(16, 7)])
  tab.click("Move beach")
  drag(tab, [(16, 5)])
  expect forecasts(tab)[..2] == [1, 2].map(n => "Beach {n}: letters circle and reach nobody")
  add_beaches(tab, [(16, 7)])
  expect forecasts(tab)[..2] == ["Letters circle and reach nobody", "Letters wash up on Coralie"]
}
