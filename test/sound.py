#!/usr/bin/env -S python3 -B
"""Listens to what the built page sends to the speakers."""
import time

from support import chromium

# This puts a meter in front of the speakers, and notes how loud each block of samples is. It goes
# by the audio's own clock, so a busy machine can't make a sound seem late.
METER = """
    window.blocks = [];
    const processor = `registerProcessor("meter", class extends AudioWorkletProcessor {
        process([[samples = []]]) {
            this.port.postMessage([currentTime, Math.max(0, ...samples.map(Math.abs))]);
            return true;
        }
    })`;
    window.AudioContext = class extends AudioContext {
        #input = new GainNode(this);
        get destination() { return this.#input }
        constructor() {
            super();
            window.audio = this;
            this.audioWorklet.addModule("data:text/javascript," + encodeURI(processor)).then(() => {
                const meter = new AudioWorkletNode(this, "meter");
                meter.port.onmessage = event => blocks.push(event.data);
                this.#input.connect(meter).connect(super.destination);
            });
        }
    };
"""


def now(tab):
    return tab.run("window.audio?.currentTime ?? 0")


def expect_sound(tab, since):
    tab.wait_until(f"blocks.some(([time, level]) => time >= {since} && level > 0.002)")


def expect_silence(tab, seconds):
    """From a third of a second on, the page plays nothing at all for this long."""
    start = now(tab) + 0.33
    tab.wait_until(f"blocks.at(-1)[0] > {start + seconds}")
    loudest = tab.run(f"Math.max(...blocks.filter(([time]) => time >= {start}).map(it => it[1]))")
    assert loudest == 0, f"the page should be silent, but played at {loudest:.3f}"


def sound_off_stops_the_bell_and_the_echoes(browser):
    tab = browser.open({"lake": 40}, before=METER)
    tab.hook_from(62)
    expect_sound(tab, 0)
    tab.click("Sound on")
    expect_silence(tab, 3.5)

    tab.click("Next lake")
    tab.click("Sound off")
    start = now(tab)
    tab.click("Ping")
    expect_sound(tab, start)
    tab.click("Sound on")
    expect_silence(tab, 1.5)


def ping_from(tab, position):
    tab.slide("Boat", position)
    tab.click("Ping")


def every_sound_stops_for_good(browser, is_switched_elsewhere):
    """Whichever tab turns it off, nothing that was playing is heard again, even once it's back on."""
    tab = browser.open({"lake": 40}, before=METER)
    switch = browser.open() if is_switched_elsewhere else tab
    tab.show()

    # The meter starts with the first sound, and could miss a short one.
    ping_from(tab, 1)
    tab.wait_until("blocks.length > 0")
    moves = [lambda: ping_from(tab, 50), lambda: tab.hook_from(70), lambda: tab.hook_from(62)]
    for move in moves:
        start = now(tab)
        move()
        expect_sound(tab, start)
        switch.show()
        switch.click("Sound on")
        tab.wait_until("document.body.textContent.includes('Sound off')")
        expect_silence(tab, 0.3)
        switch.click("Sound off")
        expect_silence(tab, 1.5)
        tab.show()
        tab.wait_until("document.body.textContent.includes('Sound on')")

    switch.click("Sound on")
    tab.click("Next lake")
    tab.wait_until("document.body.textContent.includes('Sound off')")
    ping_from(tab, 50)
    tab.hook_from(50)
    expect_silence(tab, 2.5)


with chromium.start("--mute-audio") as browser:
    sound_off_stops_the_bell_and_the_echoes(browser)

for is_switched_elsewhere in [False, True]:
    with chromium.start("--mute-audio") as browser:
        every_sound_stops_for_good(browser, is_switched_elsewhere)
