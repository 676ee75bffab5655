#!/usr/bin/env python3
"""Starts the built site's sound over a bad or slow network, and in browsers that can't play it.

The audio thread's script is fetched on demand, so it can fail after the page has loaded.
"""
import enum
import json
import time

from chromium import SlowHandler, open_tab, serve
from microphones import MICROPHONES, listen, peaks
from player import BEGIN, add_a_listener, ask_for_a_crosswind, expect_the_hum, name_each_hum, settle

NOT_LOADED = "The sound couldn't be loaded. Check your connection, and try again."
WONT_PLAY = "This browser won't play the flutes. Try a recent one, at an address that begins with https."

Fault = enum.Enum("Fault", ["DROPPED", "REFUSED", "ANOTHER_PAGE", "STALLED"])


class Network(SlowHandler):
    fault = None

    def do_GET(self):
        if self.fault is None:
            super().do_GET()
        elif self.fault == Fault.DROPPED:  # It hangs up without an answer.
            self.close_connection = True
        elif self.fault == Fault.REFUSED:
            self.send_error(503)
        elif self.fault == Fault.ANOTHER_PAGE:  # As a hotel's sign-in page does.
            self.path = "/"
            super().do_GET()
        elif self.fault == Fault.STALLED:
            time.sleep(40)


def expect_alerts(tab, *alerts):
    shown = "JSON.stringify([...document.querySelectorAll('[role=alert]')].map(it => it.textContent).filter(Boolean))"
    tab.wait_for(f"{shown} == JSON.stringify({json.dumps(alerts)})")


def play_after_an_outage(tab, address):
    tab.visit(address)
    add_a_listener(tab, "Bo")
    ask_for_a_crosswind(tab)
    Network.fault = Fault.DROPPED
    tab.click(BEGIN)
    expect_alerts(tab, NOT_LOADED)
    Network.fault = None
    tab.click(BEGIN)
    expect_the_hum(tab)
    expect_alerts(tab)
    assert min(peaks(listen(tab))) > 0.01
    tab.set_volume(100)
    tab.click("That's comfortable")
    name_each_hum(tab)
    tab.text_matching("Kite 1 of 16")
    tab.click("Menu")
    tab.text_matching("Listening: Bo")

    # Once it has loaded, the next listener doesn't need the network.
    Network.fault = Fault.DROPPED
    tab.click("Change listener")
    tab.click(BEGIN)
    tab.text_matching("Find a gentle volume")
    assert min(peaks(listen(tab))) > 0.07
    Network.fault = None


def recover_from_each_fault(tab, address):
    for faults in (
        [Fault.REFUSED],
        [Fault.ANOTHER_PAGE],
        [Fault.STALLED],
        [Fault.DROPPED, Fault.REFUSED, Fault.DROPPED],
    ):
        tab.visit(address)
        for Network.fault in faults:
            tab.click(BEGIN)
            settle()
            expect_alerts(tab, NOT_LOADED)
        Network.fault = None
        tab.click(BEGIN)
        expect_the_hum(tab)


def blame_the_browser(tab, address):
    for lack in (
        "delete window.AudioContext",
        "delete BaseAudioContext.prototype.audioWorklet",  # As without https.
        "window.AudioContext = function () { throw new DOMException('', 'NotSupportedError') }",
    ):
        tab.visit(address)
        tab.run(lack)
        tab.click(BEGIN)
        expect_alerts(tab, WONT_PLAY)


def open_a_logbook_as_a_slow_sound_loads(tab, address):
    """The logbook overrules the sound, which then waits for another press."""
    tab.run("localStorage.clear()")
    tab.visit(address)
    add_a_listener(tab, "Bo")
    saved = tab.run("({ ...localStorage })")
    Network.delay = 3
    tab.click(BEGIN)
    time.sleep(1)
    tab.click("See my logbook")
    time.sleep(9)
    Network.delay = 0
    tab.text_matching("Logbook for Bo")
    assert tab.run("loudest") == 0 and tab.run("({ ...localStorage })") == saved
    tab.click("Back")
    tab.click(BEGIN)
    expect_the_hum(tab)
    assert 0.01 < min(peaks(listen(tab))) and tab.run("loudest") < 0.05


def main():
    with open_tab() as tab:
        tab.run_on_each_page(MICROPHONES)
        address = serve(Network)
        recover_from_each_fault(tab, address)
        play_after_an_outage(tab, address)
        blame_the_browser(tab, address)
        open_a_logbook_as_a_slow_sound_loads(tab, address)


main()
