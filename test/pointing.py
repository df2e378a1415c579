#!/usr/bin/env -S python3 -B
"""Pointing at the sea, with scroll bars that take up room."""
import json

from lib.chromium import open_tab


def point_at(tab, x, y):
    sea = tab.box(".sea")
    tab.point_at(sea["x"] + x * sea["width"] / 24, sea["y"] + y * sea["height"] / 16)


def saved_sea(tab):
    return json.loads(tab.ask("localStorage['post-by-ocean-current']"))["games"][0][1]


# Each line of it is in the window, and is the topmost thing there.
def can_read_remark(tab):
    return tab.ask("""{
      const remark = document.querySelector('.remark'), text = new Range()
      text.selectNodeContents(remark)
      remark.style.pointerEvents = 'auto'
      const shows = (x, y) => remark.contains(document.elementFromPoint(x, y))
      const is_whole = [...text.getClientRects()].every(line =>
        shows(line.left + 1, line.top + 1) && shows(line.right - 1, line.bottom - 1))
      remark.style.pointerEvents = ''
      is_whole
    }""")


def a_click_under_a_long_preview_raises_its_own_tile(tab, window):
    tab.open_new_sea(*window)
    tab.press("4")
    for beach in [(17.5, 3.5), (3.5, 5.5)]:
        point_at(tab, *beach)
        tab.click()
    tab.press("1")
    sea, land = tab.box(".sea"), saved_sea(tab)["land"]

    point_at(tab, 3 - 4 * 24 / sea["width"], 5.5)
    assert tab.box(".sea") == sea, f"the sea moved at {window}"
    assert tab.text(".remark").count(".") == 3 and can_read_remark(tab), window
    tab.click()
    assert sorted(saved_sea(tab)["land"]) == sorted(land + [[2, 5]]), window
    assert saved_sea(tab)["villages"][1]["extra_beaches"] == [[3, 5]], window


with open_tab() as tab:
    for window in [(1366, 768), (1280, 720), (1536, 730), (1920, 950)]:
        a_click_under_a_long_preview_raises_its_own_tile(tab, window)
