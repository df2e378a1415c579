#!/usr/bin/env -S python3 -B
"""Pointing at the sea, with scroll bars that take up room."""
import json
import random

from lib.chromium import open_tab


def point_at(tab, x, y):
    sea = tab.box(".sea")
    tab.point_at(sea["x"] + x * sea["width"] / 24, sea["y"] + y * sea["height"] / 16)


def saved_sea(tab):
    return json.loads(tab.ask("localStorage['post-by-ocean-current']"))["games"][0][1]


def add_beaches(tab, tiles):
    tab.press("4")
    for x, y in tiles:
        point_at(tab, x + 0.5, y + 0.5)
        tab.click()
    tab.press("1")


# Each line of it is in the window, and is the topmost thing there.
def can_read_remark(tab):
    return tab.ask("""{
      const remark = document.querySelector('.remark'), text = new Range()
      text.selectNodeContents(remark)
      remark.style.pointerEvents = 'auto'
      const shows = (x, y) => remark.contains(document.elementFromPoint(x, y))
      const is_whole = [...text.getClientRects()].every(line =>
        shows(line.left + 1, line.top + 1) && shows(line.right - 1, line.bottom - 1))
      remark.style.pointerEvents = ''
      is_whole
    }""")


def a_click_under_a_long_preview_raises_its_own_tile(tab, window):
    tab.open_new_sea(*window)
    add_beaches(tab, [(17, 3), (3, 5)])
    sea, land = tab.box(".sea"), saved_sea(tab)["land"]

    point_at(tab, 3 - 4 * 24 / sea["width"], 5.5)
    assert tab.box(".sea") == sea, f"the sea moved at {window}"
    assert tab.text(".remark").count(".") == 3 and can_read_remark(tab), window
    tab.click()
    assert sorted(saved_sea(tab)["land"]) == sorted(land + [[2, 5]]), window
    assert saved_sea(tab)["villages"][1]["extra_beaches"] == [[3, 5]], window


def a_click_passes_through_a_preview_that_covers_its_tile(tab):
    tab.open_new_sea(844, 340)
    add_beaches(tab, [(17, 3), (3, 5)])
    point_at(tab, 14.5, 6.5)
    assert tab.box(".remark")["top"] < tab.pointer["y"] < tab.box(".remark")["bottom"]
    tab.click()
    assert [14, 6] in saved_sea(tab)["land"]


# Stet's page tests have no middle button.
def a_middle_click_does_nothing(tab):
    tab.open_new_sea(1366, 768)
    add_beaches(tab, [(17, 3)])
    tab.press("4")
    before = saved_sea(tab)
    point_at(tab, 16.5, 7.5)
    tab.click("middle")
    assert saved_sea(tab) == before
    tab.click()
    assert saved_sea(tab)["villages"][0]["extra_beaches"] == [[17, 3], [16, 7]]


def layout(tab):
    boxes = [tab.box(part) for part in [".sea", ".toolbar", "aside"]]
    return boxes, tab.ask("document.scrollingElement.scrollHeight")


def pointing_moves_nothing_and_the_whole_preview_shows(tab):
    tab.open_new_sea(1366, 768)
    add_beaches(tab, [(17, 3), (18, 4), (3, 5), (2, 6), (19, 14)])
    for village in [0, 1]:
        tab.rename(village, "W" * 20)

    dice, longest = random.Random(1), 0
    for widest in [480, 640, 960, 1920] * 4:
        window = (widest - dice.randrange(widest // 3), dice.randrange(320, 1100))
        tab.point_at(0, 0)
        tab.resize(*window)
        tab.ask("scrollTo(0, 0)")
        tab.ask(f"scrollTo(0, {dice.choice([0, dice.random()]) * tab.box('.sea')['bottom']})")
        before, sea = layout(tab), tab.box(".sea")

        # These have anything from no preview to one of three sentences.
        for x, y in [(2, 5), (14, 6), (12, 0), (19, 14), (6, 15)]:
            if not 0 < sea["y"] + (y + 0.5) * sea["height"] / 16 < window[1]:
                continue
            point_at(tab, x + 0.5, y + 0.5)
            assert layout(tab) == before, f"pointing at {x},{y} moved the page at {window}"
            sentences = tab.text(".remark").count(" would ")
            assert sentences == 0 or can_read_remark(tab), f"{x},{y} at {window}"
            longest = max(longest, sentences)

    assert longest == 3


with open_tab() as tab:
    for window in [(1366, 768), (1280, 720), (1536, 730), (1920, 950)]:
        a_click_under_a_long_preview_raises_its_own_tile(tab, window)
    a_click_passes_through_a_preview_that_covers_its_tile(tab)
    a_middle_click_does_nothing(tab)
    pointing_moves_nothing_and_the_whole_preview_shows(tab)
