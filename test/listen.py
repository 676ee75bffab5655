#!/usr/bin/env python3
"""Plays the built site in Chromium, and listens to what reaches the browser's output.

The page tests stop at the Speaker port. This covers the rest of the way: that the audio thread
runs, that the left channel is the left ear, that a kite has the delay and the level of the place
that the page names, and that nothing after the synth takes it over the ceiling.
"""
import cmath
import math

from chromium import open_tab, serve
from microphones import MICROPHONES, listen, peaks
from player import BEGIN, pass_the_check_by_ear, settle

CEILING = 0.25
SAMPLE_RATE = 48_000
NOTES = (196.0, 220.0, 261.6)

# For each flute: its lowest pipe and the pipe to measure, as multiples of the note, and how many
# microseconds and decibels a measurement may be off. The wind blurs the low one's, so it's measured
# at its octave, where the errors' standard deviation is at most about a sixth of these.
FLUTES = {"Low flute": (1, 2, 30, 0.8), "High flute": (8, 8, 3, 0.1)}


def component(samples, hertz):
    """One pitch's strength and phase. The window keeps other pitches from leaking in."""
    return sum(
        sample * (1 - math.cos(math.tau * i / len(samples))) * cmath.exp(-1j * math.tau * hertz * i / SAMPLE_RATE)
        for i, sample in enumerate(samples))


def sideways(bearing):
    """Woodworth's formula, from -1 to 1, as README.md gives it."""
    angle = math.radians(bearing)
    return (angle + math.sin(angle)) / (math.pi / 2 + 1)


def expect_kite(blocks, flute, timing, loudness):
    """Checks that the right ear is as far ahead as `timing` says, and as loud as `loudness` says."""
    lowest, measured, microseconds, decibels = FLUTES[flute]
    hertz = measured * max(NOTES, key=lambda note: abs(component(blocks[0][0], lowest * note)))
    heard = [(component(left, hertz), component(right, hertz)) for left, right in blocks]

    # A wave can't tell one of its repeats from the next, so this goes by the nearest.
    turns = cmath.phase(sum(right * left.conjugate() for left, right in heard)) / math.tau
    lead_error = math.remainder(1e6 * turns / hertz - 656 * sideways(timing), 1e6 / hertz)
    left_power, right_power = (sum(abs(ears[ear]) ** 2 for ears in heard) for ear in (0, 1))
    gap_error = 10 * math.log10(right_power / left_power) - 15 * sideways(loudness)
    report = f"{flute} at {timing}° and {loudness}°: off by {lead_error:.1f} µs and {gap_error:.2f} dB"
    print(report)
    assert abs(lead_error) < microseconds and abs(gap_error) < decibels, report


BEARING = r"(\d+)° (left|right)"


def bearing(degrees, side):
    return int(degrees) * (-1 if side == "left" else 1)


def turn_it_right_up(tab):
    tab.set_volume(100)
    assert min(peaks(listen(tab, 2))) > 0.07


def practice(tab):
    tab.click("Practice")

    # Nothing is louder than a low flute that's square to one ear, with the wind behind it.
    tab.steer(90)
    assert peaks(listen(tab, 4))[1] > 0.12

    tab.click("Opposed")
    for flute, aim in (("Low flute", 40), ("High flute", -40)):
        tab.click(flute)
        tab.steer(aim)
        expect_kite(listen(tab, 4), flute, aim, -aim)
    tab.click("Menu")
    settle()


def change_the_listener(tab):
    """This starts the synth again, and the first one mustn't go on playing beside it."""
    tab.click("Change listener")
    tab.click(BEGIN)
    turn_it_right_up(tab)
    tab.click("That's comfortable")
    pass_the_check_by_ear(tab)


def hear_a_hidden_kite(tab):
    tab.click("Night flight")
    flute = tab.text_matching(r"Kite 1 of 8 · (\w+ flute)")[1]
    blocks = listen(tab, 4)
    tab.press("Enter")
    start = bearing(*tab.text_matching(f"It began {BEARING}").groups())
    expect_kite(blocks, flute, start, start)
    tab.click("Menu")
    tab.click("Leave")
    settle()


def hear_a_conflict(tab):
    tab.click("Crosswind")
    flute = tab.text_matching(r"Kite 1 of 16 · (\w+ flute)")[1]
    blocks = listen(tab, 4)
    tab.press("Enter")
    places = tab.text_matching(f"Timing put it {BEARING}, and loudness put it {BEARING}").groups()
    expect_kite(blocks, flute, bearing(*places[:2]), bearing(*places[2:]))


def turn_it_right_down(tab):
    tab.set_volume(0)
    assert peaks(listen(tab)) == [0, 0]


def main():
    with open_tab() as tab:
        tab.run_on_each_page(MICROPHONES)
        tab.visit(serve())
        tab.click(BEGIN)
        turn_it_right_up(tab)
        tab.click("That's comfortable")
        pass_the_check_by_ear(tab)
        change_the_listener(tab)
        practice(tab)
        hear_a_hidden_kite(tab)
        hear_a_conflict(tab)
        turn_it_right_down(tab)
        loudest = tab.run("loudest")
        print(f"the loudest sample was {loudest:.3f}")
        assert loudest < CEILING


main()
