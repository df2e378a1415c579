import test_tabs { BrowserTab, css, wait }
import ./helpers {
  drag, forecasts, island_names, name_field, open_paused, open_sea, progress, rename, tally,
}

with test_tabs

fn paused_at_15_and_a_half() -> BrowserTab {
  tab = open_sea()
  wait(15s)
  tab.click("Pause")
  tab
}

fn rows_found(tab: BrowserTab, search: Str) -> List<Text> {
  tab.click("Bottles")
  tab.type("Search the bottles", search)
  wait(500ms)
  tab.texts(css("tbody tr")).filter(row => row.cut(' ').0.to_int() is not none).reversed()
}

test "a new name shows in the list, the letter and every row, and a reload keeps it" {
  set_time_limit(2m)
  tab = paused_at_15_and_a_half()
  rename(tab, "Limone", "St. Anne's")
  expect island_names(tab) == ["Coralie", "St. Anne's", "Iris Cay", "Rosehip"]
  expect forecasts(tab)[0] == "Letters wash up on St. Anne's"
  expect tab.texts(css(".pen-pal b")) == ["Pen pal: St. Anne's", "Pen pal: Coralie"]
  expect tab.is_visible("From bottle no. 2") and tab.is_visible("Yours, St. Anne's")
  rename(tab, "Coralie", "Home")
  expect tab.is_visible("Dear Home,")
  rename(tab, "Home", "")
  expect rows_found(tab, "Anne") == [
    "1 Coralie Delivered to St. Anne's",
    "2 St. Anne's Delivered to Coralie",
    "6 St. Anne's Delivered to Coralie",
    "10 St. Anne's Afloat",
  ]
  expect rows_found(tab, "Limone").is_empty()
  expect tally(tab) == ["11", "5", "3", "3"] and tab.is_disabled("Undo")
  tab.reload()
  expect island_names(tab)[1] == "St. Anne's" and tally(tab) == ["11", "5", "3", "3"]
}

test "the game's keys do nothing while a name is typed, and work again afterwards" {
  set_time_limit(2m)
  tab = open_paused()
  drag(tab, [(8, 2)])
  tab.click("Rename Coralie")
  expect tab.value(name_field) == "Coralie" and tab.is_focused(name_field)
  for key in "space space p u f f i n space 4 2 space space enter".words() { tab.press(key) }
  expect island_names(tab)[0] == "puffin 42" and tab.is_focused("Rename puffin 42")

  tab.click("Rename puffin 42")
  expect tab.value(name_field) == "puffin 42"
  for target in [name_field, "Save"] {
    for key in ["p", "2", "ctrl+z"] { tab.press_in(target, key) }
  }

  expect helpers.is_on(tab, "Pause") and tab.is_enabled("Undo")
  expect helpers.is_on(tab, "Raise land")
  tab.press("escape")
  tab.press("2")
  expect helpers.is_on(tab, "Dig")
}

test "Escape and Cancel change nothing, a long name is refused, and an empty one is the original" {
  set_time_limit(2m)
  tab = open_sea()
  rename(tab, "Coralie", "puffin 42")
  for is_by_key in [true, false] {
    tab.click("Rename puffin 42")
    expect tab.value(name_field) == "puffin 42"
    tab.type(name_field, "Other")
    if is_by_key { tab.press("escape") } else { tab.click("Cancel") }
    expect island_names(tab)[0] == "puffin 42" and not tab.is_visible(name_field)
  }

  rename(tab, "puffin 42", "abcdefghijklmnopqrstu")
  expect tab.is_visible("That's too long. A name can have at most 20 characters.")
  expect island_names(tab)[0] == "puffin 42" and tab.value(name_field) == "abcdefghijklmnopqrstu"
  tab.press("backspace")
  expect tab.count(css(".island [role=alert]")) == 0
  tab.click("Save")
  expect island_names(tab)[0] == "abcdefghijklmnopqrst"
  rename(tab, "abcdefghijklmnopqrst", "")
  expect island_names(tab)[0] == "Coralie"
}

test "a name in any script is listed as it was typed, and can be searched for" {
  set_time_limit(2m)
  tab = open_sea()
  wait(1s)
  rename(tab, "Rosehip", "<b>Île</b> 島 🐢")
  expect island_names(tab)[3] == "<b>Île</b> 島 🐢"
  tab.reload()
  tab.click("Pause")
  expect island_names(tab)[3] == "<b>Île</b> 島 🐢"
  for search in ["<b>Île", "島", "🐢"] {
    expect rows_found(tab, search) == ["4 <b>Île</b> 島 🐢 Afloat"]
  }
}

test "a name that reads from right to left keeps its direction in a sentence, and can be found" {
  tab = open_sea()
  wait(1s)
  rename(tab, "Limone", "דן!")
  expect island_names(tab)[1] == "דן!"
    and forecasts(tab)[0] == "Letters wash up on \u{2068}דן!\u{2069}"
  expect rows_found(tab, "דן!") == ["2 \u{2068}דן!\u{2069} Afloat"]
}

test "two villages that share a name share no letters" {
  set_time_limit(2m)
  tab = open_sea()
  rename(tab, "Iris Cay", "Coralie")
  rename(tab, "Limone", "Ben")
  wait(15s)
  expect tab.is_visible("Coralie and Ben are pen pals!") and tally(tab) == ["11", "5", "3", "3"]
  expect progress(tab) == "2 of 4 islands with a pen pal"
  expect island_names(tab) == ["Coralie", "Ben", "Coralie", "Rosehip"]
  expect [1, 2, 3].map(n => tab.count(css(".island:nth-child({n}) .pen-pal"))) == [1, 1, 0]
}

fn rows_from(tab: BrowserTab, name: Str) -> List<Text> {
  rows_found(tab, name).map(row => Text(row.cut_text(" {name} ").0))
}

test "a village keeps its last name through digging, Undo and Redo, and settlers don't get it" {
  set_time_limit(3m)
  tab = paused_at_15_and_a_half()
  rename(tab, "Rosehip", "Far End")
  tab.click("Dig")
  drag(tab, helpers.all_of_rosehip)
  expect island_names(tab).size == 3 and rows_from(tab, "Far End") == ["4", "8", "11"]
  tab.click("Islands")
  tab.click("Undo")
  rename(tab, "Far End", "Near End")
  tab.click("Redo")
  expect island_names(tab).size == 3 and rows_from(tab, "Near End") == ["4", "8", "11"]
  tab.click("Islands")
  tab.click("Undo")
  expect island_names(tab)[3] == "Near End"
  tab.click("Redo")

  tab.reload()
  tab.click("Pause")
  helpers.raise_square(tab, 19, 11)
  expect island_names(tab) == ["Coralie", "Limone", "Iris Cay", "Bluefjord"]
  expect rows_from(tab, "Near End") == ["4", "8", "11"]
}

test "each sea has its own names, until it's started over" {
  set_time_limit(2m)
  tab = open_sea()
  rename(tab, "Coralie", "Home")
  tab.click("Anybody There?")
  expect island_names(tab) == ["Coralie"] and tab.has_text(css(".brief p"), "Coralie has nobody")
  tab.click("No Reply")
  rename(tab, "Damson", "Mum")
  expect tab.texts(css(".brief p"))[0].starts_with("Mum gets every letter")
  tab.click("Start over")
  tab.click("Wash it away")
  expect island_names(tab) == ["Saffron", "Damson"]
  expect tab.texts(css(".brief p"))[0].starts_with("Damson gets every letter")
  tab.click("The Open Sea")
  expect island_names(tab)[0] == "Home"
}

test "a name that's half typed outlasts the post's coming and going, but not its game" {
  set_time_limit(2m)
  tab = open_sea()
  tab.click("Rename Coralie")
  tab.type(name_field, "Ho")
  wait(8s)
  expect tab.value(name_field) == "Ho" and tab.is_focused(name_field)
  deed = each("Anybody There?", "Start over")
  tab.click(deed)
  if deed == "Start over" { tab.click("Wash it away") }
  expect not tab.is_visible(name_field) and island_names(tab)[0] == "Coralie"
}

test "another tab carries on with the names, and one that was frozen can't save its own over them" {
  set_time_limit(2m)
  first = open_sea()
  rename(first, "Coralie", "Home")
  second = open_sea()
  expect island_names(second)[0] == "Home"
  second.click("Rename Home")
  second.type(name_field, "Away")
  second.store(:local, "{helpers.save_key}.tab", "another tab", is_heard: false)
  second.press("enter")
  expect helpers.is_waiting(second)
  first.click("Play here")
  expect island_names(first)[0] == "Home"
}
