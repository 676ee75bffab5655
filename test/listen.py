#!/usr/bin/env python3
"""Plays the built site in Chromium, and listens to what reaches the browser's output.

The page tests stop at the Speaker port. This covers the rest of the way: that the audio thread
runs, that the left channel is the left ear, and that nothing after the synth adds any gain.
"""
import functools
import http.server
import json
import os
import shutil
import subprocess
import sys
import tempfile
import threading
import time

CEILING = 0.25

# Copies whatever is connected to the output into an analyser for each ear.
MICROPHONES = """
const connect = AudioNode.prototype.connect;
AudioNode.prototype.connect = function (target, ...rest) {
  if (target instanceof AudioDestinationNode) {
    const splitter = new ChannelSplitterNode(this.context, { numberOfOutputs: 2 });
    connect.call(this, splitter);
    const ears = [0, 1].map(channel => {
      const ear = new AnalyserNode(this.context, { fftSize: 4096 });
      connect.call(splitter, ear, channel);
      return ear;
    });
    window.peaks = () => ears.map(ear => {
      const samples = new Float32Array(ear.fftSize);
      ear.getFloatTimeDomainData(samples);
      return Math.max(...samples.map(Math.abs));
    });
  }
  return connect.call(this, target, ...rest);
};
window.button = label =>
  [...document.querySelectorAll("button")].find(it => it.textContent.trim() == label);
"""


class Chromium:
    """One tab, driven over the DevTools pipe."""

    def __init__(self, program, profile):
        its_input, our_output = os.pipe()
        our_input, its_output = os.pipe()
        self.process = subprocess.Popen(
            ["bash", "-c", f'exec "$@" 3<&{its_input} 4>&{its_output}', "bash", program,
             "--headless", "--no-sandbox", "--mute-audio", "--remote-debugging-pipe",
             f"--user-data-dir={profile}"],
            pass_fds=(its_input, its_output), stderr=subprocess.DEVNULL)
        os.close(its_input)
        os.close(its_output)
        self.output, self.input = os.fdopen(our_output, "wb", 0), os.fdopen(our_input, "rb")
        self.calls, self.session = 0, {}
        tab = self.call("Target.createTarget", url="about:blank")
        self.session = self.call("Target.attachToTarget", **tab, flatten=True)

    def call(self, method, **params):
        self.calls += 1
        request = {"id": self.calls, "method": method, "params": params, **self.session}
        self.output.write(json.dumps(request).encode() + b"\0")
        while True:
            reply = self.read_message()
            if reply.get("id") == self.calls:
                return reply["result"]

    def read_message(self):
        message = b""
        while (byte := self.input.read(1)) != b"\0":
            assert byte, "Chromium has gone"
            message += byte
        return json.loads(message)

    def run(self, script):
        reply = self.call("Runtime.evaluate", expression=script, returnByValue=True, userGesture=True)
        return reply["result"].get("value")

    def wait_for(self, script):
        deadline = time.monotonic() + 20
        while not (value := self.run(script)):
            assert time.monotonic() < deadline, f"this never came true: {script}"
            time.sleep(0.05)
        return value

    def click(self, label):
        self.wait_for(f"!!button({json.dumps(label)})")
        time.sleep(0.8)  # The page ignores a click that comes straight after the last one.
        self.run(f"button({json.dumps(label)}).click()")


def check_the_ceiling(tab):
    tab.wait_for("""(slider => slider && (slider.value = 100) &&
        slider.dispatchEvent(new Event("input", { bubbles: true })))(document.querySelector("input"))""")
    tab.wait_for("Math.min(...peaks()) > 0.07")
    for _ in range(20):
        assert max(tab.run("peaks()")) <= CEILING
        time.sleep(0.05)


def pass_the_check_by_ear(tab):
    for number in range(1, 7):
        tab.wait_for(f"document.body.textContent.includes('hum {number} of 6')")
        time.sleep(1.2)
        left, right = tab.wait_for(
            "(both => Math.min(...both) == 0 && Math.max(...both) > 0.05 && both)(peaks())")
        assert max(left, right) <= CEILING
        tab.click("Left" if left > right else "Right")
    tab.wait_for("document.body.textContent.includes('Your headphones passed')")


class QuietHandler(http.server.SimpleHTTPRequestHandler):
    def log_message(self, *_):
        pass


def main():
    program = os.environ.get("CHROME_PATH") or shutil.which("chromium")
    if not program:
        with open(os.environ["SKIP_FILE"], "w") as reason:
            reason.write("Chromium isn't installed")
        sys.exit(0)

    handler = functools.partial(QuietHandler, directory=os.environ["SITE"])
    server = http.server.ThreadingHTTPServer(("127.0.0.1", 0), handler)
    threading.Thread(target=server.serve_forever, daemon=True).start()
    with tempfile.TemporaryDirectory(ignore_cleanup_errors=True) as profile:
        tab = Chromium(program, profile)
        try:
            tab.call("Page.enable")
            tab.call("Page.addScriptToEvaluateOnNewDocument", source=MICROPHONES)
            tab.call("Page.navigate", url=f"http://127.0.0.1:{server.server_port}/")
            tab.click("My headphones are on")
            check_the_ceiling(tab)
            tab.click("That's comfortable")
            pass_the_check_by_ear(tab)
        finally:
            tab.process.terminate()
            tab.process.wait()


main()
