import test_tabs { BrowserTab, css, open_blank_tab, wait }
import ./helpers { is_water, tally }
import ./rules/helpers as samples

with test_tabs

fn open_with(save: Str) -> BrowserTab {
  tab = open_blank_tab()
  tab.store(:local, helpers.save_key, save)
  tab.set_frame_rate(4)
  tab.visit("/")
  tab.click("Pause")
  wait(250ms)
  tab
}

fn has_no_reply_as_it_was(tab: BrowserTab) -> Bool {
  tab.texts(css(".brief h2")) == ["No Reply"]
    and tab.is_visible("No Reply, stamp earned")
    and not is_water(tab, 5, 9)
    and tally(tab) == ["10", "8", "2", "0"]
}

test "an earlier release's save opens whole, with no message" {
  tab = open_with(samples.earlier_save)
  expect has_no_reply_as_it_was(tab) and tab.count(css(".toast")) == 0
  tab.click("The Open Sea")
  expect tally(tab) == ["8", "6", "1", "1"]
}

test "a damaged sea starts afresh and is named, and the other seas and the stamps are kept" {
  damaged = samples.earlier_save.replace(`"y":5,"facing":"east"`, `"y":5,"facing":"eest"`)
  tab = open_with(damaged)
  expect has_no_reply_as_it_was(tab)
  expect tab.is_visible("The save of “The Open Sea” couldn't be read, so that sea starts afresh.")
  expect tab.stored(:local, "{helpers.save_key}.unread") == damaged

  tab.reload()
  tab.click("Pause")
  wait(250ms)
  expect has_no_reply_as_it_was(tab) and tab.count(css(".toast")) == 0
  tab.click("The Open Sea")
  expect tally(tab) == ["0", "0", "0", "0"] and tab.count(css(".island")) == 4
}

test "the message names each damaged sea, and owns up to damage that has no name" {
  (word, message) = each(
    (
      "land",
      "The saves of “The Open Sea” and “No Reply” couldn't be read, so those seas start afresh.",
    ),
    ("open_sea", "Part of your save couldn't be read. The rest has been kept."),
  )
  tab = open_with(samples.earlier_save.replace(word, "oops"))
  expect tab.is_visible(message) and tab.is_visible("No Reply, stamp earned")
}

test "a save that can't be read at all gives new seas, and says so" {
  tab = open_with(each("not a save", `{"games": 7}`))
  expect tab.count(css(".island")) == 4 and tally(tab) == ["0", "0", "0", "0"]
  expect tab.is_visible("Your save couldn't be read, so every sea starts afresh.")
}

test "a saved beach that's far from its island is dropped, and its sea opens with no message" {
  tab = helpers.open_paused()
  helpers.add_beaches(tab, [(17, 3)])
  tab.click("Pause")
  wait(1s)
  save = helpers.saved_text(tab)
  tab.close()
  next = open_with(save.replace("[[17,3]]", "[[12,1]]"))
  expect tally(next) == ["5", "5", "0", "0"] and next.count(css(".toast")) == 0
  expect helpers.forecasts(next).size == 4 and not is_water(next, 17, 4)
}
