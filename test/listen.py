#!/usr/bin/env python3
"""Plays the built site in Chromium, and listens to what reaches the browser's output.

The page tests stop at the Speaker port. This covers the rest of the way: that the audio thread
runs, that the left channel is the left ear, that a kite has the delay and the level of the place
that the page names, and that nothing after the synth takes it over the ceiling.
"""
import cmath
import functools
import http.server
import json
import math
import os
import re
import shutil
import subprocess
import sys
import tempfile
import threading
import time

CEILING = 0.25
SAMPLE_RATE = 48_000
NOTES = (196.0, 220.0, 261.6)

# For each flute: its lowest pipe and the pipe to measure, as multiples of the note, and how many
# microseconds and decibels a measurement may be off. The wind blurs the low one's, so it's measured
# at its octave, where the errors' standard deviation is at most about a sixth of these.
FLUTES = {"Low flute": (1, 2, 30, 0.8), "High flute": (8, 8, 3, 0.1)}

# Adds up all that's connected to the output, and records both ears in step, in blocks of about a
# third of a second. `loudest` covers the whole visit.
MICROPHONES = """
const connect = AudioNode.prototype.connect;
let recorder;
window.blocks = [];
window.loudest = 0;
AudioNode.prototype.connect = function (target, ...rest) {
  if (target instanceof AudioDestinationNode) {
    if (!recorder) {
      recorder = this.context.createScriptProcessor(16384, 2, 2);
      recorder.onaudioprocess = ({ inputBuffer }) => {
        const ears = [0, 1].map(channel => [...inputBuffer.getChannelData(channel)]);
        blocks = [...blocks.slice(-7), ears];
        loudest = Math.max(loudest, ...ears.map(ear => Math.max(...ear.map(Math.abs))));
      };
      connect.call(recorder, target);
    }
    connect.call(this, recorder);
  }
  return connect.call(this, target, ...rest);
};
window.button = label =>
  [...document.querySelectorAll("button")].find(it => (it.ariaLabel ?? it.textContent.trim()) == label);
"""


class Chromium:
    """One tab, driven over the DevTools pipe."""

    def __init__(self, program, profile):
        its_input, our_output = os.pipe()
        our_input, its_output = os.pipe()
        self.process = subprocess.Popen(
            ["bash", "-c", f'exec "$@" 3<&{its_input} 4>&{its_output}', "bash", program,
             "--headless", "--no-sandbox", "--mute-audio", "--remote-debugging-pipe",
             f"--user-data-dir={profile}"],
            pass_fds=(its_input, its_output), stderr=subprocess.DEVNULL)
        os.close(its_input)
        os.close(its_output)
        self.output, self.input = os.fdopen(our_output, "wb", 0), os.fdopen(our_input, "rb")
        self.calls, self.session = 0, {}
        tab = self.call("Target.createTarget", url="about:blank")
        self.session = self.call("Target.attachToTarget", **tab, flatten=True)

    def call(self, method, **params):
        self.calls += 1
        request = {"id": self.calls, "method": method, "params": params, **self.session}
        self.output.write(json.dumps(request).encode() + b"\0")
        while True:
            reply = self.read_message()
            if reply.get("id") == self.calls:
                return reply["result"]

    def read_message(self):
        message = bytearray()
        while (byte := self.input.read(1)) != b"\0":
            assert byte, "Chromium has gone"
            message += byte
        return json.loads(message)

    def run(self, script):
        reply = self.call("Runtime.evaluate", expression=script, returnByValue=True, userGesture=True)
        return reply["result"].get("value")

    def wait_for(self, script):
        deadline = time.monotonic() + 20
        while not (value := self.run(script)):
            assert time.monotonic() < deadline, f"this never came true: {script}"
            time.sleep(0.05)
        return value

    def text_matching(self, pattern):
        return re.search(pattern, self.wait_for(
            f"new RegExp({json.dumps(pattern)}).test(document.body.textContent) && document.body.textContent"))

    def click(self, label):
        self.wait_for(f"!!button({json.dumps(label)})")
        self.run(f"button({json.dumps(label)}).click()")

    def press(self, key):
        for kind in ("keyDown", "keyUp"):
            self.call("Input.dispatchKeyEvent", type=kind, key=key)

    def steer(self, bearing):
        turn = bearing - int(self.wait_for("document.getElementById('horizon')?.ariaValueNow"))
        for _ in range(abs(turn) // 2):
            self.press("ArrowLeft" if turn < 0 else "ArrowRight")
        self.wait_for(f"document.getElementById('horizon').ariaValueNow == {bearing}")

    def set_volume(self, percent):
        self.wait_for(f"""(slider => slider && (slider.value = {percent},
            slider.dispatchEvent(new Event("input", {{ bubbles: true }}))))(document.querySelector("input"))""")

    def listen(self, count=1):
        """Gives `count` blocks of (left, right), once the last change has had time to fade in."""
        self.run("blocks = []")
        return self.wait_for(f"blocks.length >= {3 + count} && blocks.slice(-{count})")


def settle():
    time.sleep(0.8)  # The page ignores an answer that comes straight after the last step.


def peaks(blocks):
    return [max(abs(sample) for block in blocks for sample in block[ear]) for ear in (0, 1)]


def component(samples, hertz):
    """One pitch's strength and phase. The window keeps other pitches from leaking in."""
    return sum(
        sample * (1 - math.cos(math.tau * i / len(samples))) * cmath.exp(-1j * math.tau * hertz * i / SAMPLE_RATE)
        for i, sample in enumerate(samples))


def sideways(bearing):
    """Woodworth's formula, from -1 to 1, as README.md gives it."""
    angle = math.radians(bearing)
    return (angle + math.sin(angle)) / (math.pi / 2 + 1)


def expect_kite(blocks, flute, timing, loudness):
    """Checks that the right ear is as far ahead as `timing` says, and as loud as `loudness` says."""
    lowest, measured, microseconds, decibels = FLUTES[flute]
    hertz = measured * max(NOTES, key=lambda note: abs(component(blocks[0][0], lowest * note)))
    heard = [(component(left, hertz), component(right, hertz)) for left, right in blocks]

    # A wave can't tell one of its repeats from the next, so this goes by the nearest.
    turns = cmath.phase(sum(right * left.conjugate() for left, right in heard)) / math.tau
    lead_error = math.remainder(1e6 * turns / hertz - 656 * sideways(timing), 1e6 / hertz)
    left_power, right_power = (sum(abs(ears[ear]) ** 2 for ears in heard) for ear in (0, 1))
    gap_error = 10 * math.log10(right_power / left_power) - 15 * sideways(loudness)
    report = f"{flute} at {timing}° and {loudness}°: off by {lead_error:.1f} µs and {gap_error:.2f} dB"
    print(report)
    assert abs(lead_error) < microseconds and abs(gap_error) < decibels, report


BEARING = r"(\d+)° (left|right)"


def bearing(degrees, side):
    return int(degrees) * (-1 if side == "left" else 1)


def turn_it_right_up(tab):
    tab.set_volume(100)
    assert min(peaks(tab.listen(2))) > 0.07


def pass_the_check_by_ear(tab):
    for number in range(1, 9):
        tab.text_matching(f"hum {number} of 8")
        left, right = peaks(tab.listen())
        assert (min(left, right) == 0 or left == right) and max(left, right) > 0.05, (left, right)
        tab.click("Both" if left == right else "Left" if left > right else "Right")
    tab.text_matching("Your headphones passed")
    assert min(peaks(tab.listen())) > 0.002, "the wind should blow in both ears"


def practice(tab):
    tab.click("Practice")

    # Nothing is louder than a low flute that's square to one ear, with the wind behind it.
    tab.steer(90)
    assert peaks(tab.listen(4))[1] > 0.12

    tab.click("Opposed")
    for flute, aim in (("Low flute", 40), ("High flute", -40)):
        tab.click(flute)
        tab.steer(aim)
        expect_kite(tab.listen(4), flute, aim, -aim)
    tab.click("Menu")
    settle()


def change_the_listener(tab):
    """This starts the synth again, and the first one mustn't go on playing beside it."""
    tab.click("Change listener")
    tab.click("My headphones are on")
    turn_it_right_up(tab)
    tab.click("That's comfortable")
    pass_the_check_by_ear(tab)


def hear_a_hidden_kite(tab):
    tab.click("Night flight")
    flute = tab.text_matching(r"Kite 1 of 8 · (\w+ flute)")[1]
    blocks = tab.listen(4)
    tab.press("Enter")
    start = bearing(*tab.text_matching(f"It began {BEARING}").groups())
    expect_kite(blocks, flute, start, start)
    tab.click("Menu")
    tab.click("Leave")
    settle()


def hear_a_conflict(tab):
    tab.click("Crosswind")
    flute = tab.text_matching(r"Kite 1 of 16 · (\w+ flute)")[1]
    blocks = tab.listen(4)
    tab.press("Enter")
    places = tab.text_matching(f"Timing put it {BEARING}, and loudness put it {BEARING}").groups()
    expect_kite(blocks, flute, bearing(*places[:2]), bearing(*places[2:]))


def turn_it_right_down(tab):
    tab.set_volume(0)
    assert peaks(tab.listen()) == [0, 0]


class QuietHandler(http.server.SimpleHTTPRequestHandler):
    def log_message(self, *_):
        pass


def main():
    program = os.environ.get("CHROME_PATH") or shutil.which("chromium")
    if not program:
        with open(os.environ["SKIP_FILE"], "w") as reason:
            reason.write("Chromium isn't installed")
        sys.exit(0)

    handler = functools.partial(QuietHandler, directory=os.environ["SITE"])
    server = http.server.ThreadingHTTPServer(("127.0.0.1", 0), handler)
    threading.Thread(target=server.serve_forever, daemon=True).start()
    with tempfile.TemporaryDirectory(ignore_cleanup_errors=True) as profile:
        tab = Chromium(program, profile)
        try:
            tab.call("Page.enable")
            tab.call("Page.addScriptToEvaluateOnNewDocument", source=MICROPHONES)
            tab.call("Page.navigate", url=f"http://127.0.0.1:{server.server_port}/")
            tab.click("My headphones are on")
            turn_it_right_up(tab)
            tab.click("That's comfortable")
            pass_the_check_by_ear(tab)
            change_the_listener(tab)
            practice(tab)
            hear_a_hidden_kite(tab)
            hear_a_conflict(tab)
            turn_it_right_down(tab)
            loudest = tab.run("loudest")
            print(f"the loudest sample was {loudest:.3f}")
            assert loudest < CEILING
        finally:
            tab.process.terminate()
            tab.process.wait()


main()
