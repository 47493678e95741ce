#!/usr/bin/env -S python3 -B
"""Restarts Chromium's GPU process under the built page, which wipes every canvas."""
import time

from support import chromium
from support.chromium import SEVEN_PINGS

# Canvases are drawn on a GPU that's made of software, however often it has crashed.
ON_THE_GPU = [
    "--use-angle=swiftshader",
    "--enable-unsafe-swiftshader",
    "--ignore-gpu-blocklist",
    "--enable-gpu-rasterization",
    "--disable-gpu-process-crash-limit",
]


def layers(tab):
    """Each canvas's pixels, by its place in the stack."""
    return tab.run("[...document.querySelectorAll('canvas')].map(it => it.toDataURL())")


def expect_chart_to_survive_reset(browser, tab):
    tab.next_frame()
    before = layers(tab)
    tab.run("""
        window.restored = new Set();
        document.addEventListener("contextrestored", event => restored.add(event.target), true);
    """)
    browser.call("Browser.crashGpuProcess")
    tab.wait_until(f"restored.size == {len(before)}", seconds=60)
    end = time.monotonic() + 10
    while (after := layers(tab)) != before:
        lost = [i for i, layer in enumerate(before) if after[i] != layer]
        assert time.monotonic() < end, f"of {len(before)} canvases, {lost} didn't come back"


def the_chart_and_the_valley_come_back(browser):
    tab = browser.open({"lake": 40, "pings": SEVEN_PINGS})
    tab.emulate()
    expect_chart_to_survive_reset(browser, tab)
    tab.end_with_hook_from(62)
    expect_chart_to_survive_reset(browser, tab)


def every_canvas_comes_back_as_it_was_last_painted(browser):
    """Each reset follows moves that change the picture, so a stale one can't pass."""
    tab = browser.open({"lake": 40, "pings": SEVEN_PINGS, "hooks": [53, 65]})
    tab.emulate()
    for label in ["Study ping 3", "Later echo", "Discount", "Mark vane"]:
        tab.click(label)
    tab.end_with_hook_from(59)
    expect_chart_to_survive_reset(browser, tab)
    tab.click("Next lake")
    expect_chart_to_survive_reset(browser, tab)


for test in [the_chart_and_the_valley_come_back, every_canvas_comes_back_as_it_was_last_painted]:
    with chromium.start("--mute-audio", *ON_THE_GPU) as browser:
        test(browser)
