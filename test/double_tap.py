#!/usr/bin/env python3
"""Checks that a second tap on "My headphones are on" leaves the volume alone if the sound is slow.

The slider then appears under a finger that's down, or just before it comes down. A page test can't
show that, since its speaker starts at once.
"""
import time

from chromium import SlowHandler, open_tab, serve
from player import BEGIN, ask_for_a_crosswind, expect_the_hum, settle


def tap_again_as_a_slow_sound_starts(tab, address, is_down_already):
    SlowHandler.delay = 0
    tab.visit(address)
    ask_for_a_crosswind(tab)
    SlowHandler.delay = 1
    box = tab.run(f"button('{BEGIN}').getBoundingClientRect().toJSON()")
    finger = [{"x": box["x"] + box["width"] / 2, "y": box["y"] + box["height"] / 2}]
    for kind, points in (("touchStart", finger), ("touchEnd", [])):
        tab.call("Input.dispatchTouchEvent", type=kind, touchPoints=points)
    time.sleep(0.8)
    if not is_down_already:
        expect_the_hum(tab)
    tab.call("Input.dispatchTouchEvent", type="touchStart", touchPoints=finger)
    tab.text_matching("Find a gentle volume")
    tab.call("Input.dispatchTouchEvent", type="touchEnd", touchPoints=[])
    settle()
    expect_the_hum(tab)


def main():
    with open_tab() as tab:
        tab.call("Emulation.setDeviceMetricsOverride", width=760, height=390, deviceScaleFactor=1, mobile=True)
        tab.call("Emulation.setTouchEmulationEnabled", enabled=True)
        address = serve(SlowHandler)
        for is_down_already in (True, False):
            tap_again_as_a_slow_sound_starts(tab, address, is_down_already)


main()
