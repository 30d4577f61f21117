#!/usr/bin/env -S python3 -B
"""Drags with the second click of a double click, which a page test can only imitate."""
import time

from lib.chromium import open_game

SAVE = "localStorage.getItem('cut-and-knead')"

with open_game(8) as tab:
    tab.drag((60, 60), (60, 60))
    tab.drag((60, 60), (180, 100), count=2)
    assert tab.run(SAVE) is None, "a drag cut a piece"
    assert tab.held() == (180, 100, 0)

with open_game(8) as tab:
    assert tab.held() == (120, 80, 0)
    tab.drag((120, 80), (121, 80))
    tab.drag((121, 80), (122, 80), count=2)
    assert tab.run(SAVE) is None, "two nudges cut a piece"
    assert tab.held() == (122, 80, 0)

    time.sleep(1)
    tab.drag((60, 60), (60, 60))
    tab.drag((60, 60), (60, 60), count=2)
    tab.click("Put back")
    assert tab.held() == (60, 60, 0)
    assert tab.texts(".go-back button") == ["Back to 87%"]
    assert '"presses":1,' in tab.run(SAVE)
