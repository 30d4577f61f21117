#!/usr/bin/env -S python3 -B
"""Has the browser lose and restore its graphics, which wipes every canvas."""
import time

from lib.chromium import eventually, open_game

# Without this, Chromium gives up after a few crashes.
FLAGS = ["--disable-gpu-process-crash-limit"]

BLUE, WHITE = (36, 116, 214), (247, 243, 234)

# Presses, and gives every seventh pixel of the kneading as it begins.
PRESS_AND_LOOK = """(async () => {
    document.querySelector('.tools .primary').click();
    while (!document.querySelector('#kneaded-piece')) await new Promise(requestAnimationFrame);
    await new Promise(requestAnimationFrame);
    const canvas = document.querySelector('#kneaded-piece');
    const levels = canvas.getContext('2d').getImageData(0, 0, canvas.width, canvas.height).data;
    const pixel = index => [...levels.slice(4 * index, 4 * index + 3)];
    return Array.from({ length: canvas.width * canvas.height / 7 }, (_, i) => pixel(7 * i));
})()"""


def lose_graphics(tab):
    tab.run("""window.isLost = window.isBack = false;
        addEventListener('contextlost', () => isLost = true, { capture: true, once: true });
        addEventListener('contextrestored', () => isBack = true, { capture: true, once: true })""")
    tab.tell_browser("Browser.crashGpuProcess")
    tab.wait_for("isLost")


def reset_graphics(tab):
    lose_graphics(tab)
    tab.wait_for("isBack")


def canvases(tab):
    """What the window shows of each canvas."""
    picture = tab.picture()
    return [picture.pixels(box) for box in tab.boxes("canvas")]


def at_rest(tab):
    """The canvases, once they've stopped changing."""
    tab.wait_for("document.querySelector('#kneaded-piece') === null")
    earlier, later = None, canvases(tab)
    while later != earlier:
        time.sleep(0.5)
        earlier, later = later, canvases(tab)
    return later


def count_near(color, pixels):
    return sum(all(abs(a - b) < 30 for a, b in zip(color, pixel)) for pixel in pixels)


def check_the_eighth_slab():
    with open_game(8, size=(1000, 760), flags=FLAGS) as tab:
        tab.lay("star", (36, 70), 180)
        tab.click("Press")
        tab.click("Put back")
        tab.lay("fish", (162, 49), 60)
        tab.click("Press")
        tab.click(" star")
        tab.click("Slabs")
        shelf = at_rest(tab)
        assert len(shelf) == 2 + 12
        tab.click("Close")
        mat = at_rest(tab)

        reset_graphics(tab)
        eventually(lambda: canvases(tab) == mat, "the mat isn't as it was")
        assert tab.texts(".go-back button") == ["Back to 94%"]
        tab.click("Slabs")
        eventually(lambda: canvases(tab) == shelf, "the shelf isn't as it was")
        tab.click("Close")

        # The star is 27% blue and 73% white, though its cutter hides its edges.
        pixels = tab.run(PRESS_AND_LOOK)
        blue, white = count_near(BLUE, pixels), count_near(WHITE, pixels)
        assert 500 < blue < white / 2, (blue, white)
        tab.click("Put back")
        eventually(lambda: canvases(tab) == mat, "a press has spoiled the slab")


# Between them, these draw every kind of picture.
STEPS = {
    "a drag": lambda tab: tab.drag((120, 80), (60, 60)),
    "a hint": lambda tab: tab.click("Hint"),
    "a press": lambda tab: tab.click("Press"),
    "opening the shelf": lambda tab: tab.click("Slabs"),
    "going to another slab": lambda tab: tab.click("Primaries"),
}


def check_every_picture():
    """Whenever a reset comes, every canvas ends up as it is in a browser that had none."""
    expected = {}
    with open_game(1, size=(1000, 760), flags=FLAGS) as tab:
        for name, step in STEPS.items():
            step(tab)
            expected[name] = at_rest(tab)

    with open_game(1, size=(1000, 760), flags=FLAGS) as tab:
        for name, step in STEPS.items():
            lose_graphics(tab)
            step(tab)
            eventually(lambda: canvases(tab) == expected[name], f"a reset during {name} shows")
            reset_graphics(tab)
            eventually(lambda: canvases(tab) == expected[name], f"a reset after {name} shows")


check_every_picture()
check_the_eighth_slab()
