// Who comes to live on new land, and when nobody does.
import test_tabs { css }
import ./helpers {
  drag, fill_sea, filling_squares, is_water, island_names, open_paused, open_sea, raise_square,
  remark,
}

with test_tabs

const full_hint = "This sea holds eight villages, so new land stays bare rock."

test "a sea with eight villages says that new land stays bare, and it does" {
  tab = open_sea()
  fill_sea(tab)
  expect tab.count(css(".island")) == 8 and remark(tab) == full_hint
  raise_square(tab, 13, 13)
  expect tab.count(css(".island")) == 8 and not is_water(tab, 13, 13)
}

test "as villages come and go, the hint promises settlers just when a new island draws them" {
  set_time_limit(3m)
  tab = open_paused()
  for i, (x, y) in filling_squares[..] + [(13, 13), (2, 12), (13, 1)] {
    // The sea is full by now, so this makes room for just one more.
    if i == 5 {
      tab.click("Undo")
      tab.click("Dig")
      drag(tab, [(2, 2), (3, 2), (3, 3), (2, 3)])
      tab.click("Raise land")
    }

    (hint, villages) = (remark(tab), tab.count(css(".island")))
    raise_square(tab, x, y)
    is_settled = tab.count(css(".island")) > villages
    expect hint.contains("draw settlers") == is_settled and (hint == full_hint) != is_settled
  }
}

test "settlers wait for room, and skip the names whose colors a village already has" {
  set_time_limit(2m)
  tab = open_paused()
  fill_sea(tab)
  raise_square(tab, 13, 13)
  expect island_names(tab)[4..] == ["Bluefjord", "Emberly", "Verdita", "Inkwell"]
  tab.click("Dig")
  drag(tab, helpers.all_of_iris_cay)

  // Poppy Key has Coralie's color, and Saffron has Limone's.
  expect island_names(tab)[3..] == ["Bluefjord", "Emberly", "Verdita", "Inkwell", "Damson"]
  expect helpers.saved_sea(tab).villages[3..].map(village => (village.x, village.y))
    == [(2, 2), (9, 2), (20, 1), (6, 12), (13, 13)]
}
