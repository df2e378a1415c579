#!/usr/bin/env -S python3 -B
"""The Bottles table in its panel, with scroll bars that take up room."""
import random

from lib.chromium import open_tab


def sideways_scrollers(tab):
    return tab.ask("""
      [...document.querySelectorAll('html, .books, .book, .bottles, .ledger, .ledger td')]
        .filter(part => part.scrollWidth > part.clientWidth)
        .map(part => part.className || part.tagName)
    """)


def lines_of(tab, word):
    return tab.ask("""{
      const texts = document.createTreeWalker(document.querySelector('tbody'), NodeFilter.SHOW_TEXT)
      const word = %r, range = new Range(), counts = []
      while (texts.nextNode()) {
        const at = texts.currentNode.data.indexOf(word)
        if (at < 0) continue
        range.setStart(texts.currentNode, at)
        range.setEnd(texts.currentNode, at + word.length)
        counts.push(range.getClientRects().length)
      }
      counts
    }""" % word)


def expect_table_to_fit(tab, window):
    tab.resize(*window)
    assert sideways_scrollers(tab) == [], f"{sideways_scrollers(tab)} scroll sideways at {window}"

    # The table's scroll bar is inside its box.
    table, panel = tab.box(".ledger"), tab.box(".book")
    assert panel["left"] <= table["left"] and table["right"] <= panel["right"], window


def fourteen_bottles_fit(tab):
    tab.open_new_sea(1366, 768)
    tab.rename(1, "Uncle Bartholomew")
    tab.rename(3, "W" * 20)
    tab.press("f")
    tab.wait_until("document.querySelector('.tally dd').innerText >= 14")
    tab.press("p")
    tab.click_on("[role=tab]:last-of-type")
    assert tab.box(".ledger")["width"] - tab.box("table")["width"] >= 15, "there's no scroll bar"

    for window in [(1366, 768), (800, 900), (1024, 768), (1920, 1080)]:
        expect_table_to_fit(tab, window)
        assert set(lines_of(tab, "Bartholomew")) == {1}, window
    expect_table_to_fit(tab, (360, 740))
    assert min(lines_of(tab, "W" * 20)) > 1


def a_long_ledger_fits_a_window_of_any_width(tab):
    names = ["Bartholomew", "Grandmamma", "Aunt Wilhelmina", "W" * 20]
    tab.open_new_sea(1366, 768)
    for village, name in enumerate(names):
        tab.rename(village, name)
    tab.ask("""{
      const save = JSON.parse(localStorage['post-by-ocean-current'])
      const bottle = (_, i) => ({delivered: [i % 4, (i + 1) % 4]})
      save.games[0][1].bottles = Array.from({length: 1200}, bottle)
      localStorage['post-by-ocean-current'] = JSON.stringify(save)
    }""")
    tab.open_paused()
    tab.click_on("[role=tab]:last-of-type")

    # The first few are either side of each change of layout.
    dice = random.Random(1)
    for width in [360, 639, 640, 800, 959, 960] + [dice.randrange(360, 2000) for _ in range(20)]:
        window = (width, dice.randrange(600, 1100))
        expect_table_to_fit(tab, window)
        for word in ["Bartholomew", "Grandmamma", "Wilhelmina"]:
            assert width < 800 or set(lines_of(tab, word)) == {1}, f"{word} at {window}"


with open_tab() as tab:
    fourteen_bottles_fit(tab)
    a_long_ledger_fits_a_window_of_any_width(tab)
