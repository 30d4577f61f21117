#!/usr/bin/env -S python3 -B
"""Looks at the page with the system's forced colors, which a page test can't turn on."""
from collections import Counter

from lib.chromium import open_game

RED, YELLOW, BLUE = (226, 52, 72), (252, 212, 38), (36, 116, 214)
WHITE, BLACK = (247, 243, 234), (50, 47, 56)
PIGMENTS = [RED, YELLOW, BLUE, WHITE, BLACK]
MAT = (36, 86, 78)

FINISHED = """{"slabs": [[1, {"best_stars": 6, "first_try": {"over": 6}, "attempt": {"presses": 2,
    "cuts": [{"shape": "star", "x": 152, "y": 107, "turn": 60},
        {"shape": "moon", "x": 160, "y": 33, "turn": 30}]}}]]}"""

# A color of clay is worked out by the page, so it's in the markup and not in a style sheet.
CLAY = """[...(document.querySelector('dialog[open]') ?? document)
    .querySelectorAll('[style*=color], polygon[fill]')]
    .map(it => {
        const style = getComputedStyle(it);
        const color = it.style.backgroundColor || style.fill;
        const channels = color.match(/\\d+/g).map(Number);
        return [it.outerHTML, channels, it.getBoundingClientRect().toJSON()];
    })"""

# Each run of words that shows, and whether it's on clay.
WORDS = """[...(document.querySelector('dialog[open]') ?? document.body).querySelectorAll('*')]
    .filter(it => it.checkVisibility() && getComputedStyle(it).clipPath === 'none')
    .filter(it => !it.closest(':disabled, .sr-only'))
    .flatMap(it => [...it.childNodes])
    .filter(it => it.nodeType === Node.TEXT_NODE && /\\w/.test(it.data))
    .map(text => {
        const range = new Range();
        range.selectNode(text);
        const isOnClay = text.parentElement.closest('[style*=color]') !== null;
        const color = getComputedStyle(text.parentElement).color;
        return [text.data, isOnClay, color, range.getBoundingClientRect().toJSON()];
    })"""

THEME_COLORS = """['CanvasText', 'ButtonText', 'HighlightText'].map(name => {
    const probe = document.body.appendChild(document.createElement('i'));
    probe.style.color = name;
    const color = getComputedStyle(probe).color;
    probe.remove();
    return color;
})"""


def force_colors(tab, theme):
    features = [("forced-colors", "active"), ("prefers-color-scheme", theme)]
    tab.send("Emulation.setEmulatedMedia", features=[{"name": n, "value": v} for n, v in features])


def commonest(pixels):
    return Counter(pixels).most_common(1)[0][0]


def colors_of(tab, selector):
    picture = tab.picture()
    return [commonest(picture.pixels(box)) for box in tab.boxes(selector)]


def contrast(first, second):
    """The ratio that WCAG defines."""
    def light(color):
        red, green, blue = (it / 3295 if it <= 10 else ((it + 14) / 269) ** 2.4 for it in color)
        return 0.2126 * red + 0.7152 * green + 0.0722 * blue + 0.05

    return max(light(first) / light(second), light(second) / light(first))


def is_readable(pixels):
    ground = commonest(pixels)
    return sum(contrast(it, ground) >= 3 for it in pixels) >= 0.02 * len(pixels)


def ink_around(picture, box, paper):
    """How many of the pixels just outside a box stand out from the page."""
    def ink(margin):
        return sum(contrast(it, paper) >= 3 for it in picture.pixels(box, margin))

    return ink(4) - ink(0)


def check_the_eleventh_slab(theme):
    with open_game(11, size=(800, 600)) as tab:
        swatches = colors_of(tab, ".swatch")
        assert len(set(swatches)) == 5
        force_colors(tab, theme)
        assert colors_of(tab, ".swatch") == swatches, "the swatches have lost their colors"
        assert tab.texts(".percent") == ["58%", "9%", "14%", "3%", "16%"]
        for selector in [".percent", ".bar > *", ".chosen .contents > *"]:
            assert colors_of(tab, selector) == PIGMENTS, selector

        picture = tab.picture()
        assert tab.texts(".chosen .name") == ["Apricot star"]
        assert all(is_readable(picture.pixels(box, -1)) for box in tab.boxes(".percent, .name"))
        [paper] = colors_of(tab, "header")
        picked, *others = (ink_around(picture, box, paper) for box in tab.boxes(".order"))
        assert picked > 2 * max(others), "the picked card doesn't stand out"

        tab.click("How to play")
        tab.run("document.querySelector('.examples').scrollIntoView()")
        balls = [YELLOW, BLUE, RED, YELLOW, YELLOW, RED, BLUE, WHITE, RED, YELLOW, BLACK]
        assert colors_of(tab, ".ball:not(.mixed)") == balls


def check_screen(tab):
    """All clay has its true color, all words can be read, and those off the clay fit the theme."""
    picture = tab.picture()
    for markup, color, box in tab.run(CLAY):
        if box["width"] >= 3:
            pixels = picture.pixels(box)
            assert pixels.count(tuple(color)) >= 0.1 * len(pixels), f"not in its color: {markup}"

    theme_colors = tab.run(THEME_COLORS)
    for text, is_on_clay, color, box in tab.run(WORDS):
        assert is_readable(picture.pixels(box)), f"can't be read: {text}"
        assert is_on_clay or color in theme_colors, f"doesn't follow the theme: {text}"


def check_every_screen(theme):
    with open_game(1, size=(1280, 1400)) as tab:
        force_colors(tab, theme)
        check_screen(tab)

        tab.drag((200, 60), (200, 60))
        tab.click("Press")
        tab.wait_for("document.querySelector('.score') !== null")
        tab.click("moon")
        tab.drag((120, 80), (160, 70))
        assert tab.texts(".mark") == ["Over a hole"]
        check_screen(tab)

        # A hole that showed the theme's own white or black would pass for clay.
        assert commonest(tab.picture().pixels(tab.box_at((205, 55)), 4)) == MAT, "a hole has no mat"

        for dialog in ["How to play", "Slabs"]:
            tab.click(dialog)
            check_screen(tab)
            tab.click("Close")

        tab.run(f"localStorage.setItem('cut-and-knead', {FINISHED!r})")
        tab.reload()
        tab.click("See results")
        check_screen(tab)
        tab.click("Close")
        tab.click("Slabs")
        check_screen(tab)


for theme in ["light", "dark"]:
    check_every_screen(theme)
    check_the_eleventh_slab(theme)
