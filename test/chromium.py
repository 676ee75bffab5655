"""Serves the built site and opens it in Chromium, for the scripts beside this file."""
import base64
import contextlib
import functools
import http.server
import json
import os
import re
import shutil
import subprocess
import sys
import tempfile
import threading
import time

from pictures import pixels

BUTTON = """
window.button = label =>
  [...document.querySelectorAll("button")].find(it => (it.ariaLabel ?? it.textContent.trim()) == label);
"""


class Chromium:
    """One tab, driven over the DevTools pipe."""

    def __init__(self, program, profile):
        its_input, our_output = os.pipe()
        our_input, its_output = os.pipe()
        self.process = subprocess.Popen(
            ["bash", "-c", f'exec "$@" 3<&{its_input} 4>&{its_output}', "bash", program,
             "--headless", "--no-sandbox", "--mute-audio", "--remote-debugging-pipe",
             f"--user-data-dir={profile}"],
            pass_fds=(its_input, its_output), stderr=subprocess.DEVNULL)
        os.close(its_input)
        os.close(its_output)
        self.output, self.input = os.fdopen(our_output, "wb", 0), os.fdopen(our_input, "rb")
        self.calls, self.session = 0, {}
        tab = self.call("Target.createTarget", url="about:blank")
        self.session = self.call("Target.attachToTarget", **tab, flatten=True)
        self.call("Page.enable")
        self.run_on_each_page(BUTTON)

    def call(self, method, **params):
        self.calls += 1
        request = {"id": self.calls, "method": method, "params": params, **self.session}
        self.output.write(json.dumps(request).encode() + b"\0")
        while True:
            reply = self.read_message()
            if reply.get("id") == self.calls:
                return reply["result"]

    def read_message(self):
        message = bytearray()
        while (byte := self.input.read(1)) != b"\0":
            assert byte, "Chromium has gone"
            message += byte
        return json.loads(message)

    def run(self, script):
        reply = self.call("Runtime.evaluate", expression=script, returnByValue=True, userGesture=True)
        return reply["result"].get("value")

    def run_on_each_page(self, script):
        self.call("Page.addScriptToEvaluateOnNewDocument", source=script)

    def visit(self, address):
        self.run("window.isOld = true")
        self.call("Page.navigate", url=address)
        self.wait_for("!window.isOld && !!window.button?.('My headphones are on')")

    def wait_for(self, script):
        deadline = time.monotonic() + 20
        while not (value := self.run(script)):
            assert time.monotonic() < deadline, f"this never came true: {script}"
            time.sleep(0.05)
        return value

    def text_matching(self, pattern):
        return re.search(pattern, self.wait_for(
            f"new RegExp({json.dumps(pattern)}).test(document.body.textContent) && document.body.textContent"))

    def click(self, label):
        self.wait_for(f"!!button({json.dumps(label)})")
        self.run(f"button({json.dumps(label)}).click()")

    def press(self, key):
        for kind in ("keyDown", "keyUp"):
            self.call("Input.dispatchKeyEvent", type=kind, key=key)

    def steer(self, bearing):
        turn = bearing - int(self.wait_for("document.getElementById('horizon')?.ariaValueNow"))
        for _ in range(abs(turn) // 2):
            self.press("ArrowLeft" if turn < 0 else "ArrowRight")
        self.wait_for(f"document.getElementById('horizon').ariaValueNow == {bearing}")

    def set_volume(self, percent):
        self.wait_for(f"""(slider => slider && (slider.value = {percent},
            slider.dispatchEvent(new Event("input", {{ bubbles: true }}))))(document.querySelector("input"))""")

    def set_theme(self, theme, forces_colors=False):
        """With forced colors, motion is reduced too, so that two pictures can be compared."""
        features = {"prefers-color-scheme": theme}
        if forces_colors:
            features |= {"forced-colors": "active", "prefers-reduced-motion": "reduce"}
        self.call("Emulation.setEmulatedMedia", features=[{"name": k, "value": v} for k, v in features.items()])

    def picture(self, x, y, width, height, scale=1):
        """What that part of the page looks like, as rows of (red, green, blue)."""
        clip = {"x": x, "y": y, "width": width, "height": height, "scale": scale}
        return pixels(base64.b64decode(self.call("Page.captureScreenshot", clip=clip)["data"]))


class QuietHandler(http.server.SimpleHTTPRequestHandler):
    def log_message(self, *_):
        pass

    def handle(self):
        with contextlib.suppress(ConnectionError):  # The page may have stopped waiting.
            super().handle()


class SlowHandler(QuietHandler):
    """Answers after `delay` seconds. Nothing is cached, so each visit fetches the sound again."""
    delay = 0

    def send_head(self):
        time.sleep(self.delay)
        return super().send_head()

    def end_headers(self):
        self.send_header("Cache-Control", "no-store")
        super().end_headers()


def serve(handler=QuietHandler):
    """Gives the site's address."""
    server = http.server.ThreadingHTTPServer(
        ("127.0.0.1", 0), functools.partial(handler, directory=os.environ["SITE"]))
    threading.Thread(target=server.serve_forever, daemon=True).start()
    return f"http://127.0.0.1:{server.server_port}/"


@contextlib.contextmanager
def open_tab():
    program = os.environ.get("CHROME_PATH") or shutil.which("chromium")
    if not program:
        with open(os.environ["SKIP_FILE"], "w") as reason:
            reason.write("Chromium isn't installed")
        sys.exit(0)

    with tempfile.TemporaryDirectory(ignore_cleanup_errors=True) as profile:
        tab = Chromium(program, profile)
        try:
            yield tab
        finally:
            tab.process.terminate()
            tab.process.wait()
