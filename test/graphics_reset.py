#!/usr/bin/env -S python3 -B
"""Has the browser lose and restore its graphics, which wipes every canvas."""
import time

from lib.chromium import eventually, open_game

# Without this, Chromium gives up after a few crashes.
FLAGS = ["--disable-gpu-process-crash-limit"]

BLUE, WHITE = (36, 116, 214), (247, 243, 234)

# Presses, and gives the pixels across the middle of the kneading as it begins.
PRESS_AND_LOOK = """(async () => {
    document.querySelector('.tools .primary').click();
    while (!document.querySelector('#lump')) await new Promise(requestAnimationFrame);
    await new Promise(requestAnimationFrame);
    const lump = document.querySelector('#lump');
    return [...lump.getContext('2d').getImageData(0, lump.height / 2, lump.width, 1).data];
})()"""


def lose_graphics(tab):
    tab.run("""window.isLost = window.isBack = false;
        addEventListener('contextlost', () => isLost = true, { capture: true, once: true });
        addEventListener('contextrestored', () => isBack = true, { capture: true, once: true })""")
    tab.tell_browser("Browser.crashGpuProcess")
    tab.wait_for("isLost")


def reset_graphics(tab):
    lose_graphics(tab)
    tab.wait_for("isBack")


def canvases(tab):
    """What the window shows of each canvas."""
    picture = tab.picture()
    return [picture.pixels(box) for box in tab.boxes("canvas")]


def at_rest(tab):
    """The canvases, once they've stopped changing."""
    tab.wait_for("document.querySelector('#lump') === null")
    earlier, later = None, canvases(tab)
    while later != earlier:
        time.sleep(0.5)
        earlier, later = later, canvases(tab)
    return later


def count_near(color, pixels):
    return sum(all(abs(a - b) < 30 for a, b in zip(color, pixel)) for pixel in pixels)


def check_the_eighth_slab():
    with open_game(8, size=(1000, 760), flags=FLAGS) as tab:
        tab.lay("star", (36, 70), 180)
        tab.click("Press")
        tab.click("Put back")
        tab.lay("fish", (162, 49), 60)
        tab.click("Press")
        tab.click(" star")
        tab.click("Slabs")
        shelf = at_rest(tab)
        assert len(shelf) == 2 + 12
        tab.click("Close")
        mat = at_rest(tab)

        reset_graphics(tab)
        eventually(lambda: canvases(tab) == mat, "the mat isn't as it was")
        assert tab.texts(".go-back button") == ["Back to 94%"]
        tab.click("Slabs")
        eventually(lambda: canvases(tab) == shelf, "the shelf isn't as it was")
        tab.click("Close")

        levels = tab.run(PRESS_AND_LOOK)
        pixels = [levels[at : at + 3] for at in range(0, len(levels), 4)]
        assert count_near(BLUE, pixels) > 20 and count_near(WHITE, pixels) > 20
        tab.click("Put back")
        eventually(lambda: canvases(tab) == mat, "a press has spoiled the slab")


check_the_eighth_slab()
