#!/usr/bin/env python3
"""Starts the built site's sound over a bad network. The audio thread's script comes on demand."""
import time

from chromium import QuietHandler, open_tab, serve, settle

BEGIN = "My headphones are on"


class Network(QuietHandler):
    delay = 0

    def do_GET(self):
        time.sleep(self.delay)
        super().do_GET()

    def end_headers(self):
        self.send_header("Cache-Control", "no-store")
        super().end_headers()


def ask_for_a_crosswind(tab):
    for label in ("See my logbook", "Play a crosswind"):
        tab.click(label)
        settle()


def expect_the_hum(tab):
    tab.text_matching("Find a gentle volume")
    assert tab.run("document.querySelector('input').value") == "50"


def tap_again_as_a_slow_sound_starts(tab, address):
    """The slider appears under a finger that's down, or just before it comes down."""
    tab.call("Emulation.setDeviceMetricsOverride", width=760, height=390, deviceScaleFactor=1, mobile=True)
    tab.call("Emulation.setTouchEmulationEnabled", enabled=True)
    for is_down_already in (True, False):
        Network.delay = 0
        tab.visit(address)
        ask_for_a_crosswind(tab)
        Network.delay = 1
        box = tab.run(f"button('{BEGIN}').getBoundingClientRect().toJSON()")
        finger = [{"x": box["x"] + box["width"] / 2, "y": box["y"] + box["height"] / 2}]
        for kind, points in (("touchStart", finger), ("touchEnd", [])):
            tab.call("Input.dispatchTouchEvent", type=kind, touchPoints=points)
        time.sleep(0.8)
        if not is_down_already:
            expect_the_hum(tab)
        tab.call("Input.dispatchTouchEvent", type="touchStart", touchPoints=finger)
        tab.text_matching("Find a gentle volume")
        tab.call("Input.dispatchTouchEvent", type="touchEnd", touchPoints=[])
        settle()
        expect_the_hum(tab)


def main():
    with open_tab() as tab:
        address = serve(Network)
        tap_again_as_a_slow_sound_starts(tab, address)


main()
