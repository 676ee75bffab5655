#!/usr/bin/env python3
"""Starts the built site's sound over a bad network. The audio thread's script comes on demand."""
import json
import time

from chromium import QuietHandler, open_tab, serve, settle
from listen import MICROPHONES, listen, name_each_hum, peaks

BEGIN = "My headphones are on"
NOT_LOADED = "The sound couldn't be loaded. Check your connection, and try again."
WONT_PLAY = "This browser won't play the flutes. Try a recent one, at an address that begins with https."


class Network(QuietHandler):
    delay, fault = 0, None

    def do_GET(self):
        time.sleep(self.delay)
        if self.fault is None:
            super().do_GET()
        elif self.fault == "refused":
            self.send_error(503)
        elif self.fault == "another page":  # As a hotel's sign-in page does.
            self.path = "/"
            super().do_GET()
        elif self.fault == "stalled":
            time.sleep(40)

    def end_headers(self):
        self.send_header("Cache-Control", "no-store")
        super().end_headers()


def ask_for_a_crosswind(tab):
    for label in ("See my logbook", "Play a crosswind"):
        tab.click(label)
        settle()


def expect_the_hum(tab):
    tab.text_matching("Find a gentle volume")
    assert tab.run("document.querySelector('input').value") == "50"


def expect_alerts(tab, *alerts):
    shown = "JSON.stringify([...document.querySelectorAll('[role=alert]')].map(it => it.textContent).filter(Boolean))"
    tab.wait_for(f"{shown} == JSON.stringify({json.dumps(alerts)})")


def add_bo(tab):
    tab.click("Add")
    tab.wait_for("document.activeElement.matches('dialog input')")
    tab.call("Input.insertText", text="Bo")
    tab.click("Save")
    settle()


def play_after_an_outage(tab, address):
    tab.visit(address)
    add_bo(tab)
    ask_for_a_crosswind(tab)
    Network.fault = "dropped"
    tab.click(BEGIN)
    expect_alerts(tab, NOT_LOADED)
    Network.fault = None
    tab.click(BEGIN)
    expect_the_hum(tab)
    expect_alerts(tab)
    assert min(peaks(listen(tab))) > 0.01
    tab.set_volume(100)
    tab.click("That's comfortable")
    name_each_hum(tab)
    tab.text_matching("Kite 1 of 16")
    tab.click("Menu")
    tab.text_matching("Listening: Bo")

    # Once it has loaded, the next listener doesn't need the network.
    Network.fault = "dropped"
    tab.click("Change listener")
    tab.click(BEGIN)
    tab.text_matching("Find a gentle volume")
    assert min(peaks(listen(tab))) > 0.07
    Network.fault = None


def recover_from_each_fault(tab, address):
    for faults in (["refused"], ["another page"], ["stalled"], ["dropped", "refused", "dropped"]):
        tab.visit(address)
        for Network.fault in faults:
            tab.click(BEGIN)
            settle()
            expect_alerts(tab, NOT_LOADED)
        Network.fault = None
        tab.click(BEGIN)
        expect_the_hum(tab)


def blame_the_browser(tab, address):
    for lack in (
        "delete window.AudioContext",
        "delete BaseAudioContext.prototype.audioWorklet",  # As without https.
        "window.AudioContext = function () { throw new DOMException('', 'NotSupportedError') }",
    ):
        tab.visit(address)
        tab.run(lack)
        tab.click(BEGIN)
        expect_alerts(tab, WONT_PLAY)


def open_a_logbook_as_a_slow_sound_loads(tab, address):
    """The logbook overrules the sound, which then waits for another press."""
    tab.run("localStorage.clear()")
    tab.visit(address)
    add_bo(tab)
    saved = tab.run("({ ...localStorage })")
    Network.delay = 3
    tab.click(BEGIN)
    time.sleep(1)
    tab.click("See my logbook")
    time.sleep(9)
    Network.delay = 0
    tab.text_matching("Logbook for Bo")
    assert tab.run("loudest") == 0 and tab.run("({ ...localStorage })") == saved
    tab.click("Back")
    tab.click(BEGIN)
    expect_the_hum(tab)
    assert 0.01 < min(peaks(listen(tab))) and tab.run("loudest") < 0.05


def tap_again_as_a_slow_sound_starts(tab, address):
    """The slider appears under a finger that's down, or just before it comes down."""
    tab.call("Emulation.setDeviceMetricsOverride", width=760, height=390, deviceScaleFactor=1, mobile=True)
    tab.call("Emulation.setTouchEmulationEnabled", enabled=True)
    for is_down_already in (True, False):
        Network.delay = 0
        tab.visit(address)
        ask_for_a_crosswind(tab)
        Network.delay = 1
        box = tab.run(f"button('{BEGIN}').getBoundingClientRect().toJSON()")
        finger = [{"x": box["x"] + box["width"] / 2, "y": box["y"] + box["height"] / 2}]
        for kind, points in (("touchStart", finger), ("touchEnd", [])):
            tab.call("Input.dispatchTouchEvent", type=kind, touchPoints=points)
        time.sleep(0.8)
        if not is_down_already:
            expect_the_hum(tab)
        tab.call("Input.dispatchTouchEvent", type="touchStart", touchPoints=finger)
        tab.text_matching("Find a gentle volume")
        tab.call("Input.dispatchTouchEvent", type="touchEnd", touchPoints=[])
        settle()
        expect_the_hum(tab)


def main():
    with open_tab() as tab:
        tab.run_on_each_page(MICROPHONES)
        address = serve(Network)
        recover_from_each_fault(tab, address)
        play_after_an_outage(tab, address)
        blame_the_browser(tab, address)
        open_a_logbook_as_a_slow_sound_loads(tab, address)
        tap_again_as_a_slow_sound_starts(tab, address)


main()
