import random
import test_tabs { BrowserTab, css, open_blank_tab, wait }
import ./helpers {
  begin_drag, drag, is_playing, is_waiting, is_water, open_paused, open_sea, save_key, saved_sea,
  saved_text, tally, warning,
}
import ./rules/ledger { Entry }

with test_tabs

test "a reload keeps the land, the ledger and the pen pals" {
  set_time_limit(2m)
  tab = open_sea()
  wait(15s)
  expect tally(tab) == ["11", "5", "3", "3"]
  tab.reload()
  expect tally(tab) == ["11", "5", "3", "3"] and tab.count(css(".pen-pal")) == 2
  drag(tab, [(8, 2)])
  drag(tab, [(10, 2)])
  tab.click("Undo")
  tab.reload()
  wait(500ms)
  expect not is_water(tab, 8, 2) and is_water(tab, 10, 2)
}

test "a reload just after a launch, a loss or a delivery keeps it" {
  set_time_limit(2m)
  (time, listed) = each((2s, "4 4 0 0"), (4s, "4 3 0 1"), (7500ms, "8 6 1 1"))
  tab = open_sea()
  wait(time)
  expect tally(tab).join(" ") == listed
  tab.reload()
  expect tally(tab).join(" ") == listed
}

test "a reload in the middle of a drag keeps what it has drawn" {
  tab = open_paused()
  begin_drag(tab, [(8, 2), (11, 2)])
  tab.reload()
  wait(500ms)
  expect not is_water(tab, 8, 2) and not is_water(tab, 11, 2)
}

test "settlers come to an island whose drag was cut short by a reload" {
  tab = open_sea()
  begin_drag(tab, [(8, 2), (11, 2)])
  expect tab.count(css(".island")) == 4
  tab.reload()
  expect tab.count(css(".island")) == 5
}

test "each level waits as it was left, and the last one is opened again" {
  tab = open_sea()
  drag(tab, [(8, 2)])
  wait(1s)
  tab.click("No Reply")
  tab.reload()
  wait(500ms)
  expect tab.texts(css(".brief h2")) == ["No Reply"] and is_water(tab, 8, 2)
  tab.click("The Open Sea")
  expect not is_water(tab, 8, 2) and tally(tab) == ["4", "4", "0", "0"]
}

test "on a sea that has long been quiet, a second tab's letters still make their journey" {
  set_time_limit(3m)
  first = open_sea()
  first.click("Anybody There?")

  // Coralie's two bottles circle, so nothing is launched or delivered after the sixth second.
  first.click("Fast forward")
  wait(14s)
  first.click("Fast forward")
  second = open_sea()
  drag(second, [(18, 7), (19, 7), (19, 8), (18, 8)])
  wait(500ms)
  expect tally(second) == ["2", "2", "0", "0"]
}

test "a tab puts back the land and letters that another has saved over" {
  set_time_limit(2m)
  tab = open_sea()
  wait(1s)
  stale = saved_text(tab)
  drag(tab, [(21, 2)])
  wait(5s)
  tab.click("Pause")
  tab.store(:local, save_key, stale)
  for _ in 0..2 {
    wait(500ms)
    expect tally(tab) == ["8", "7", "0", "1"] and not is_water(tab, 21, 2)
    tab.reload()
    tab.click("Pause")
  }
}

test "a tab that was frozen through a handover launches, edits and saves nothing" {
  tab = open_sea()
  wait(1s)

  // On waking, it may hear from the player before its next frame.
  deed = each("wait", "edit", "pick a sea")
  if deed == "edit" { tab.press_in(css(".sea"), "up") }
  if deed == "pick a sea" { tab.focus("No Reply") }
  further = saved_text(tab).replace(`],"next_people"`, `,{"lost":3}],"next_people"`)
  tab.store(:local, "{save_key}.tab", "another tab", is_heard: false)
  tab.store(:local, save_key, further, is_heard: false)
  if deed == "wait" { wait(5s) } else { tab.press("enter") }
  expect is_waiting(tab) and saved_text(tab) == further

  tab.click("Play here")
  expect tally(tab) == ["5", "4", "0", "1"] and is_water(tab, 12, 8)
}

test "a drag that a handover cuts short doesn't come back over the other tab's play" {
  first = open_sea()
  first.click("Fast forward")
  begin_drag(first, [(8, 2), (11, 2)])
  second = open_sea()
  first.pointer_up()
  drag(second, [(21, 2)])
  first.click("Play here")
  expect first.count(css(".island")) == 5 and not is_water(first, 21, 2)
  expect first.is_disabled("Undo") and first.attribute("Fast forward", "aria-pressed") == "false"
}

test "a tab that begins to wait withdraws its question about starting over" {
  first = open_sea()
  first.click("Start over")
  expect first.is_visible("Wash it away")
  _ = open_sea()
  expect is_waiting(first) and not first.is_visible("Wash it away")
}

test "a paused tab saves its play when room comes back" {
  tab = open_paused()
  tab.set_storage_full(true)
  drag(tab, [(8, 2)])
  expect tab.is_visible(warning)
  tab.set_storage_full(false)
  wait(1s)
  expect not tab.is_visible(warning)
  tab.reload()
  expect not is_water(tab, 8, 2)
}

test "a tab plays on when storage is cleared" {
  tab = open_sea()
  for key in tab.stored_keys(:local) { tab.store(:local, key, none, is_heard: false) }
  wait(1s)
  expect is_playing(tab) and saved_sea(tab).bottles.size == 4
}

test "starting over empties the ledger in every tab, and an old save doesn't refill it" {
  set_time_limit(2m)
  (first, second) = (open_sea(), open_sea())
  drag(second, [(21, 2)])
  wait(1s)
  stale = saved_text(second)
  second.click("Pause")
  second.click("Start over")
  second.click("Wash it away")
  wait(500ms)
  second.store(:local, save_key, stale)
  wait(500ms)
  second.reload()
  expect tally(second) == ["0", "0", "0", "0"] and second.is_disabled("Undo")
  first.click("Play here")
  expect tally(first) == ["0", "0", "0", "0"] and first.is_disabled("Undo")
}

test "the page plays on from a save that has the largest number for a people" {
  tab = open_blank_tab()
  tab.store(:local, save_key, `
    {"games": [["open_sea", {"land": [], "villages": [], "next_people": 0,
    "bottles": [{"lost": 72057594037927936}]}]]}
    `)
  tab.visit("/")
  drag(tab, [(8, 2), (11, 2)])
  tab.reload()
  wait(500ms)
  expect tally(tab) == ["1", "0", "0", "1"] and not is_water(tab, 8, 2)
}

test "a sea can be edited and started over, though its save has two huge counts that are ignored" {
  tab = open_blank_tab()
  tab.store(:local, save_key, `
    {"games": [["open_sea", {"land": [], "villages": [], "next_people": 0, "bottles": [],
    "edits": 72057594037927936, "restarts": 72057594037927936}]]}
    `)
  tab.visit("/")
  drag(tab, [(8, 2)])
  expect not is_water(tab, 8, 2)
  tab.click("Start over")
  tab.click("Wash it away")
  expect is_water(tab, 8, 2) and tab.count(css(".island")) == 4
}

test "with no room to save, the page says so, and a stamp is still earned just once" {
  set_time_limit(2m)
  tab = open_sea()
  tab.set_storage_full(true)
  tab.click("No Reply")
  tab.click("Fast forward")
  drag(tab, [(5, 9)])
  wait(14s)
  expect tab.is_visible(warning)
  expect tab.is_visible("No Reply, stamp earned") and tab.count(css(".toast")) == 0
  tab.click("Next sea")
  tab.click("No Reply, stamp earned")
  expect not is_water(tab, 5, 9)
}

// The totals, and then the rows of the table.
fn ledger_shown(tab: BrowserTab) -> List<Text> {
  tab.click("Bottles")
  tally(tab) + tab.texts(css("tbody tr"))
}

test "the newest tab carries on, and the other waits until it's told to play" {
  set_time_limit(3m)
  first = open_sea()
  wait(15s)
  expect tally(first) == ["11", "5", "3", "3"]
  second = open_sea()
  expect tally(second) == ["11", "5", "3", "3"] and second.count(css(".pen-pal")) == 2
  expect is_waiting(first)
  wait(2s)
  expect tally(second)[0] == "14"

  second.click("Pause")
  saved = saved_text(second)
  for key in ["2", "f", "up", "enter", "ctrl+z"] { first.press(key) }
  wait(20s)
  expect saved_text(second) == saved

  second.click("No Reply")
  second.close()
  wait(5s)
  expect is_waiting(first)
  first.click("Play here")
  expect first.texts(css(".brief h2")) == ["No Reply"]
  expect helpers.is_on(first, "Raise land")
}

test "what a tab played while storage was full is saved later, and another carries on from it" {
  set_time_limit(5m)
  (first, second) = (open_sea(), open_sea())
  second.set_storage_full(true)
  drag(second, [(8, 2), (11, 2)])
  wait(20s)
  expect second.is_visible(warning)
  second.set_storage_full(false)
  wait(40s)
  expect not second.is_visible(warning)

  second.click("Pause")
  listed = ledger_shown(second)
  first.click("Play here")
  expect first.count(css(".island")) == 5 and ledger_shown(first) == listed
  expect is_waiting(second)
}

test "a tab that's opened while storage is full plays, and just one plays once there's room" {
  set_time_limit(5m)
  first = open_sea()
  wait(2s)
  first.set_storage_full(true)
  second = open_sea()
  wait(20s)
  expect is_playing(second) and second.is_visible(warning)
  first.set_storage_full(false)
  wait(10s)
  expect is_waiting(first) and is_playing(second) and not second.is_visible(warning)

  listed = ledger_shown(second)
  second.reload()
  expect ledger_shown(second) == listed and listed[0] == "23"
}

type Deed = reload | play_here | raise | wait | fill_storage | make_room

// A run takes twenty seconds in Chromium, so this draws a few of them itself.
test "whatever three tabs do, one plays once there's room, and nothing that was saved is lost" {
  set_time_limit(5m)
  var dice = random.new(each(0..6))
  tabs = [open_sea(), open_sea(), open_sea()]
  var is_full = false, saved = saved_sea(tabs[0])

  // These were last told to play. There's more than one only if storage couldn't record the order.
  var newest: List<Int> = [2]
  for i in 0..=10 {
    number = dice.below(3)
    deed = if i == 10 { Deed.make_room } else { Deed.all[dice.below(Deed.all.size)] }
    tab = tabs[number]
    if deed is :reload or (deed is :play_here and is_waiting(tab)) {
      if deed is :reload { tab.reload() } else { tab.click("Play here") }
      if not is_full { newest.clear() }
      newest.push(number)
    }

    if deed is :raise and is_playing(tab) { drag(tab, [(2 + i * 2, 1)]) }
    if deed is :wait { wait(2s) }
    if deed is :fill_storage | :make_room {
      is_full = deed is :fill_storage
      tab.set_storage_full(is_full)
    }

    wait(1s)
    before = replace(edit saved, saved_sea(tab))
    expect before.land.all(tile => saved.land.has(tile))
    for place, bottle in before.bottles {
      (was, now) = (bottle.entry(), saved.bottles[place].entry())
      expect now == was or was == Entry { from: now.from, fate: :afloat }
    }

    playing = [0, 1, 2].filter(other => not is_waiting(tabs[other]))
    expect not playing.is_empty() and playing.all(other => newest.has(other))
    if is_full { continue }
    expect playing.size == 1 and not tabs[playing[0]].is_visible(warning)
    expect tally(tabs[playing[0]])[0] == "{saved.bottles.size}"
    newest = playing
  }
}
