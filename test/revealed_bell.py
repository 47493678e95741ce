#!/usr/bin/env -S python3 -B
"""Looks at the bell, the knocks' circles and the hooks' crosses, in pictures of the built page."""
import json
import math
import random
import re

from support import chromium
from support.pictures import Picture, box_of, contrast, pixels_round

SIZES = [(1280, 800), (390, 844)]
TINTS = [(80, 215, 165), (150, 180, 255), (255, 205, 95)]
CIRCLES = """[...document.querySelectorAll(".misses circle")].map(
    it => [it.cx, it.cy, it.r].map(length => length.baseVal.value))"""


class Chart:
    def __init__(self, tab):
        tab.emulate()
        self.box = box_of(tab, ".chart")
        self.meter = self.box["width"] / 100
        self.circles = tab.run(CIRCLES)
        self.seen, self.bare = Picture(tab), Picture(tab, without=".misses circle")

    def near(self, x, depth, reach):
        """The pixels within `reach` of a place that's given in meters."""
        left, top = self.box["x"] + x * self.meter, self.box["y"] + (depth + 9) * self.meter
        return pixels_round(left, top, reach)

    def circle_contrast(self, x, depth):
        return max(contrast(self.seen.at(*it), self.bare.at(*it)) for it in self.near(x, depth, 1))

    def has_tint(self, x, depth):
        colors = [self.seen.at(*it) for it in self.near(x, depth, 1)]
        return any(math.dist(color, tint) < 75 for color in colors for tint in TINTS)


def rim(x, depth, radius):
    """Places all round a circle, as far as it's on the chart and clear of the ruler."""
    angles = [math.tau * i / 36 for i in range(36)]
    places = [(x + radius * math.cos(it), depth + radius * math.sin(it)) for it in angles]
    return [(x, depth) for x, depth in places if 1 < x < 99 and depth < 38]


def expect_plain_ending(tab, bell):
    chart, middle = Chart(tab), (bell[0], bell[1] + 1)
    for pixel in chart.near(*middle, 2.2 * chart.meter):
        assert chart.seen.at(*pixel) == chart.bare.at(*pixel), f"a circle crowds the bell at {bell}"

    bronze = [it for it in chart.near(*middle, 10) if is_bronze(chart.seen.at(*it))]
    assert len(bronze) >= 35, f"the bell at {bell} has only {len(bronze)} pixels"
    for x, depth, radius in chart.circles:
        assert chart.has_tint(x, depth), f"the cross at {x} m has faded"
        clear = [it for it in rim(x, depth, radius) if math.dist(it, middle) > 3.5]
        shown = [it for it in clear if chart.circle_contrast(*it) > 1.5]
        assert len(shown) >= max(0.75 * len(clear), 6), f"the circle at {x} m has faded"
    return chart


def is_bronze(color):
    red, green, blue = color
    return red > 180 and red > green > blue


def three_circles_leave_the_bell_plain(browser, size):
    tab = browser.open({"lake": 40, "hooks": [53, 65]}, size)
    tab.end_with_hook_from(59)
    assert len(expect_plain_ending(tab, (62, 31.9)).circles) == 3
    tab.close()


def receive(tab, voyage):
    """Saves a voyage as another tab would."""
    tab.run(f"""{{
        const frame = document.body.appendChild(document.createElement("iframe"));
        frame.contentWindow.localStorage.voyage = JSON.stringify({json.dumps(voyage)});
        frame.remove();
    }}""")
    tally = "document.querySelector('#tally').textContent"
    tab.wait_until(f"{tally}.startsWith('Lake {voyage['lake']} ')")


def bell_of(tab):
    advice = tab.run("document.querySelector('#advice').textContent")
    found = re.search(r"(\d+) m along and ([\d.]+) m down", advice)
    return int(found[1]), float(found[2])


def near_misses_leave_the_bell_plain_in_any_lake(browser):
    """Each ending takes the place of the one before, so nothing may be left from that."""
    draw, bells, circles = random.Random(1), {}, 0
    tab = browser.open({"lake": 1})
    for lake in sorted(draw.sample(range(2, 366), 8)):
        receive(tab, {"lake": lake, "hooks": [1, 2, 3]})
        bells[lake] = bell_of(tab)
    for i, (lake, bell) in enumerate(bells.items()):
        gaps = [2, draw.randint(3, 4), draw.randint(5, 7)]
        hooks = [bell[0] + draw.choice([-gap, gap]) for gap in gaps]
        receive(tab, {"lake": lake, "laps": 1, "hooks": hooks})
        tab.resize(*SIZES[i % 2])
        circles += len(expect_plain_ending(tab, bell).circles)
    assert circles >= 16
    tab.close()


def a_search_has_bold_circles_with_no_gap_at_the_bell(browser, size):
    tab = browser.open({"lake": 40, "hooks": [53, 59]}, size)
    chart = Chart(tab)
    assert len(chart.circles) == 2
    for x, depth in [place for circle in chart.circles for place in rim(*circle)] + [(62, 31.9)]:
        assert chart.circle_contrast(x, depth) > 7, f"a circle is faint at {x}, {depth}"
    tab.close()


with chromium.start("--mute-audio", "--hide-scrollbars") as browser:
    for size in SIZES:
        a_search_has_bold_circles_with_no_gap_at_the_bell(browser, size)
        three_circles_leave_the_bell_plain(browser, size)
    near_misses_leave_the_bell_plain_in_any_lake(browser)
