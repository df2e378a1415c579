import test_tabs { BrowserTab, css, wait }
import ./helpers { drag, fill_sea, is_water, open_paused, open_sea }
import ./rules/level { Level }

with test_tabs

test "the instructions open and close" {
  tab = open_sea()
  tab.click("How to play")
  expect tab.is_visible("How the post works")
  expect tab.is_visible("A village can post from three beaches.")
  expect tab.has_text(css("dialog"), "Press Rename beside it in the island list")
  tab.click("Back to the sea")
  expect not tab.is_visible("How the post works")
}

test "the page fits a phone, and land goes where it's put" {
  tab = open_sea()
  tab.resize(360, 740, pixel_ratio: 2.0)
  wait(1s)
  drag(tab, [(21, 2)])
  expect not is_water(tab, 21, 2) and is_water(tab, 20, 2)
  tab.click("Bottles")
  expect not tab.overflows_horizontally(css("html, .ledger"))
}

test "all nine stamps and four tools can be reached on a phone" {
  set_time_limit(2m)
  tab = open_sea()
  tab.resize(360, 740)
  for level in Level.all {
    tab.click(level.title)
    expect tab.texts(css(".brief h2")) == [level.title]
    expect not tab.overflows_horizontally(css("html, .tools button, .controls"))
  }

  for tool in ["Add beach", "Move beach", "Dig", "Raise land"] {
    tab.click(tool)
    expect helpers.is_on(tab, tool)
  }

  expect tab.count(css(".stamp")) == 9
}

fn expect_sea_and_tools_to_fit(tab: BrowserTab, width: Int, height: Int) {
  tab.resize(width, height)
  wait(250ms)
  tab.hover(css("h1"))
  tab.scroll_by(css("h1"), 0.0, tab.bounding_box(css(".sea")).y.floor())
  wait(250ms)
  for target in [css(".sea"), "Raise land", "Dig", "Move beach", "Add beach"] {
    box = tab.bounding_box(target)
    expect 0.0 <= box.y and box.y + box.height <= F64(height)
    expect 0.0 <= box.x and box.x + box.width <= F64(width)
  }

  expect not tab.overflows_horizontally(css("html"))
}

test "on a phone held sideways, the whole sea and the tools show at once" {
  set_time_limit(2m)
  tab = open_sea()
  fill_sea(tab)
  expect_sea_and_tools_to_fit(tab, 844, 390)
  expect tab.bounding_box(css(".sea")).height >= 260.0
  drag(tab, [(13, 13)])
  expect not is_water(tab, 13, 13) and is_water(tab, 14, 13)
}

test "in a window of any shape, the whole sea and the tools show at once" {
  set_time_limit(5m)
  tab = open_paused()

  // A puzzle's toolbar also counts its land. The widths are either side of each change of layout.
  tab.click("Anybody There?")
  for width in [360, 568, 639, 640, 719, 720, 959, 960, 1400] {
    for height in [320, 430, 600, 900] { expect_sea_and_tools_to_fit(tab, width, height) }
  }
}

test "on a small laptop, a puzzle's tools and controls share a row" {
  set_time_limit(2m)
  tab = open_sea()
  tab.click("Return of Post")
  for height in [657, 720, 730] {
    tab.resize(1366, height)
    wait(250ms)
    pause = tab.bounding_box("Pause")
    expect pause.y + pause.height <= F64(height)
  }
}

test "clicking about at random breaks nothing" {
  set_time_limit(5m)
  tab = open_sea()
  tab.run_random_steps(20)
  expect tab.title() == "Post by Ocean Current"
}

test "the widest names fit a phone, in the list, the letter, the message and the table" {
  set_time_limit(3m)
  tab = open_sea()
  tab.resize(360, 740)
  wide = each("W", "🐢").repeat(20)
  for name in ["Rosehip", "Coralie", "Limone"] { helpers.rename(tab, name, wide) }
  wait(13s)
  expect tab.is_visible("{wide} and {wide} are pen pals!")
  expect not tab.overflows_horizontally(css("html, .book, .letter, .toast"))
  for n in 1..=4 {
    button = css(".island:nth-child({n}) header button")
    tab.click(button)
    expect tab.is_focused(helpers.name_field) and not tab.overflows_horizontally(css("html, .book"))
    tab.press("escape")
  }

  tab.click("Bottles")
  expect tab.texts(css("tbody tr")).has("1 {wide} Delivered to {wide}")
  expect not tab.overflows_horizontally(css("html, .ledger, .ledger td"))
}

test "a puzzle's instructions stay clear of the sea, with the widest names" {
  set_time_limit(2m)
  tab = open_sea()
  tab.click("The Edge of the World")
  for name in ["Emberly", "Verdita"] { helpers.rename(tab, name, "W".repeat(20)) }
  for (width, height) in [(360, 740), (720, 740), (960, 600), (1366, 657)] {
    tab.resize(width, height)
    wait(250ms)
    expect not tab.bounding_box(css(".brief")).overlaps(tab.bounding_box(css(".sea")))
    expect not tab.overflows_horizontally(css("html, .brief"))
  }
}

test "the spaces inside a name are all shown" {
  tab = open_sea()
  widths = ["a b", "a    b"].map(name => {
    tab.click(css(".island:first-child header button"))
    tab.type(helpers.name_field, name)
    tab.press("enter")
    tab.bounding_box(css(".island:first-child h2")).width
  })

  expect widths[1] > widths[0] + 8.0
}
