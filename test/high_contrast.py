#!/usr/bin/env -S python3 -B
"""Looks at the page with the system's forced colors, which a page test can't turn on."""
from collections import Counter

from lib.chromium import open_game

RED, YELLOW, BLUE = (226, 52, 72), (252, 212, 38), (36, 116, 214)
WHITE, BLACK = (247, 243, 234), (50, 47, 56)
PIGMENTS = [RED, YELLOW, BLUE, WHITE, BLACK]


def force_colors(tab, theme):
    features = [("forced-colors", "active"), ("prefers-color-scheme", theme)]
    tab.send("Emulation.setEmulatedMedia", features=[{"name": n, "value": v} for n, v in features])


def commonest(pixels):
    return Counter(pixels).most_common(1)[0][0]


def colors_of(tab, selector):
    picture = tab.picture()
    return [commonest(picture.pixels(box)) for box in tab.boxes(selector)]


def contrast(first, second):
    """The ratio that WCAG defines."""
    def light(color):
        red, green, blue = (it / 3295 if it <= 10 else ((it + 14) / 269) ** 2.4 for it in color)
        return 0.2126 * red + 0.7152 * green + 0.0722 * blue + 0.05

    return max(light(first) / light(second), light(second) / light(first))


def is_readable(pixels):
    ground = commonest(pixels)
    return sum(contrast(it, ground) >= 3 for it in pixels) >= 0.02 * len(pixels)


def ink_around(picture, box, paper):
    """How many of the pixels just outside a box stand out from the page."""
    def ink(margin):
        return sum(contrast(it, paper) >= 3 for it in picture.pixels(box, margin))

    return ink(4) - ink(0)


def check_the_eleventh_slab(theme):
    with open_game(11, size=(800, 600)) as tab:
        swatches = colors_of(tab, ".swatch")
        assert len(set(swatches)) == 5
        force_colors(tab, theme)
        assert colors_of(tab, ".swatch") == swatches, "the swatches have lost their colors"
        assert tab.texts(".percent") == ["58%", "9%", "14%", "3%", "16%"]
        for selector in [".percent", ".bar > *", ".chosen .contents > *"]:
            assert colors_of(tab, selector) == PIGMENTS, selector

        picture = tab.picture()
        assert tab.texts(".chosen .name") == ["Apricot star"]
        assert all(is_readable(picture.pixels(box, -1)) for box in tab.boxes(".percent, .name"))
        [paper] = colors_of(tab, "header")
        picked, *others = (ink_around(picture, box, paper) for box in tab.boxes(".order"))
        assert picked > 2 * max(others), "the picked card doesn't stand out"

        tab.click("How to play")
        tab.run("document.querySelector('.examples').scrollIntoView()")
        balls = [YELLOW, BLUE, RED, YELLOW, YELLOW, RED, BLUE, WHITE, RED, YELLOW, BLACK]
        assert colors_of(tab, ".ball:not(.mixed)") == balls


for theme in ["light", "dark"]:
    check_the_eleventh_slab(theme)
