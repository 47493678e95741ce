#!/usr/bin/env -S python3 -B
"""Looks at the built page with forced colors, in a light theme and a dark one."""
import math

from support import chromium
from support.chromium import SEVEN_PINGS
from support.pictures import Picture, box_of, contrast

MARKS = [{"position": 70, "depth": 1550}, {"position": 10, "depth": 1000}]


def open_in(browser, theme, **moves):
    tab = browser.open({"lake": 40, "pings": SEVEN_PINGS, "marks": MARKS, **moves})
    tab.emulate(forced_colors="active", prefers_color_scheme=theme)
    return tab


def pixels_in(box):
    columns = range(math.floor(box["left"]), math.ceil(box["right"]))
    return [(x, y) for x in columns for y in range(math.floor(box["top"]), math.ceil(box["bottom"]))]


def standing_out(box, seen, other, ratio=3):
    """The colors in a box that contrast with the same pixels of another picture."""
    pairs = [(seen.at(*pixel), other.at(*pixel)) for pixel in pixels_in(box)]
    return [color for color, behind in pairs if contrast(color, behind) >= ratio]


def mark_color(tab, selector):
    shown = standing_out(box_of(tab, selector), Picture(tab), Picture(tab, without=selector))
    assert len(shown) >= 40, f"{selector} is lost in the water"
    return max(set(shown), key=shown.count)


def the_picked_blip_and_the_marks_stand_out(browser, theme):
    tab = open_in(browser, theme)
    unpicked = Picture(tab)
    tab.click("Later echo")
    tab.wait_until("document.querySelector('#picked').textContent.includes('19.9 m')")
    box, seen = box_of(tab, ".picked"), Picture(tab)
    assert len(standing_out(box, seen, Picture(tab, without=".picked"))) >= 50, "the blip is lost"
    assert len(standing_out(box, seen, unpicked)) >= 50, "the blip looks like the others"
    for position in [70, 10]:
        mark_color(tab, f'.mark[style*="left: {position}%"]')

    tab.end_with_hook_from(62)
    right = mark_color(tab, '.mark.right[style*="left: 70%"]')
    wrong = mark_color(tab, '.mark.wrong[style*="left: 10%"]')
    assert math.dist(right, wrong) > 100, "right and wrong look alike"
    tab.close()


# Every shape that's markup, and so has colors that a theme may or may not replace.
SHAPES = ":is(.chart svg > :not(g, mask), .chart svg > g > *, .lane > *)"


def expect_every_shape_to_show(tab):
    seen, bare = Picture(tab), Picture(tab, without=SHAPES)
    shapes = tab.run(f"""[...document.querySelectorAll('{SHAPES}')].map(
        it => [it.outerHTML, it.getBoundingClientRect().toJSON()])""")
    assert len(shapes) > 22
    for shape, box in shapes:
        assert standing_out(box, seen, bare), f"this can't be seen: {shape}"


def every_shape_shows_and_any_blip_can_be_seen_to_be_picked(browser, theme):
    tab = open_in(browser, theme, hooks=[53, 59])
    for label in ["Later echo"] * 3 + ["Discount", "Study ping 7"]:
        tab.click(label)
    expect_every_shape_to_show(tab)

    unpicked, kinds = Picture(tab), set()
    for _ in range(22):
        tab.click("Later echo")
        kind = tab.run("""[document.querySelector(".picked")].flatMap(
            it => [...it.classList, ...it.parentNode.classList]).join()""")
        if kind not in kinds:
            kinds.add(kind)
            changed = standing_out(box_of(tab, ".picked"), Picture(tab), unpicked, ratio=2)
            assert len(changed) >= 20, f"picking doesn't show on {kind}"

    # There's a blip of each voice, one that's set aside, and one that's discounted.
    assert len(kinds) == 5
    tab.end_with_hook_from(65)
    expect_every_shape_to_show(tab)
    tab.close()


with chromium.start("--mute-audio", "--hide-scrollbars") as browser:
    for theme in ["light", "dark"]:
        the_picked_blip_and_the_marks_stand_out(browser, theme)
        every_shape_shows_and_any_blip_can_be_seen_to_be_picked(browser, theme)
