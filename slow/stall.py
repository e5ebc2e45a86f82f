"""Pours a steady stroke while the built page stalls, in Chromium with its real clock.

A page test's clock is simulated, so it never queues events behind a stall, or gives a frame a time
from before one. This needs a quiet machine, so the gate doesn't run it.

    stet build && python3 slow/stall.py site/tmp/site
"""
import functools, http.server, itertools, json, os, subprocess, sys, tempfile, threading, time


class QuietHandler(http.server.SimpleHTTPRequestHandler):
    def log_message(self, *_):
        pass


class Chromium:
    def __init__(self, profile):
        # Chromium won't start its own sandbox as root.
        flags = "--no-sandbox" if os.geteuid() == 0 else ""
        self.process = subprocess.Popen(
            f'exec "${{CHROME_PATH:-chromium}}" {flags} --headless --disable-background-networking'
            f" --remote-debugging-pipe --window-size=1280,800 --user-data-dir='{profile}'"
            " 3<&0 4>&1 >/dev/null 2>&1",
            shell=True, stdin=subprocess.PIPE, stdout=subprocess.PIPE)
        self.ids = itertools.count(1)
        self.session = {}

    def send(self, method, **params):
        message = {"id": next(self.ids), "method": method, "params": params, **self.session}
        self.process.stdin.write(json.dumps(message).encode() + b"\0")
        self.process.stdin.flush()
        return message["id"]

    def ask(self, method, **params):
        asked = self.send(method, **params)
        while True:
            reply = json.loads(b"".join(iter(lambda: self.process.stdout.read(1) or b"\0", b"\0")))
            if reply.get("id") == asked:
                return reply["result"]

    def open(self, address):
        target = self.ask("Target.createTarget", url=address)
        self.session = self.ask("Target.attachToTarget", flatten=True, **target)
        time.sleep(2)

    def evaluate(self, script):
        return self.ask("Runtime.evaluate", expression=script, returnByValue=True)["result"].get("value")

    def close(self):
        self.session = {}
        self.send("Browser.close")
        self.process.wait(10)


def pour_through_stall(browser, milliseconds):
    """Pours at 250 mm/s, lifts the start of the stroke, and returns what the page says."""
    box = browser.evaluate("document.querySelector('canvas').getBoundingClientRect().toJSON()")
    scale = box["width"] / 400

    def mouse(kind, x):
        browser.send("Input.dispatchMouseEvent", type=kind, button="left", clickCount=1,
                     x=box["x"] + (200 + x) * scale, y=box["y"] + 188 * scale)

    def press(key):
        for kind in ["keyDown", "keyUp"]:
            browser.ask("Input.dispatchKeyEvent", type=kind, key=key)

    press("r")
    mouse("mousePressed", -140)
    start, has_stalled = time.monotonic(), False
    while (seconds := time.monotonic() - start) < 1.1:
        if seconds > 0.35 and not has_stalled:
            has_stalled = True
            browser.send("Runtime.evaluate", expression=
                         f"for (const end = Date.now() + {milliseconds}; Date.now() < end;);")
        mouse("mouseMoved", -140 + 250 * seconds)
        time.sleep(0.008)

    mouse("mouseReleased", 135)
    press("l")
    mouse("mousePressed", -80)
    mouse("mouseReleased", -80)
    time.sleep(0.3)
    return browser.evaluate("document.querySelector('.advice').textContent")


handler = functools.partial(QuietHandler, directory=sys.argv[1])
server = http.server.ThreadingHTTPServer(("127.0.0.1", 0), handler)
threading.Thread(target=server.serve_forever, daemon=True).start()
with tempfile.TemporaryDirectory(ignore_cleanup_errors=True) as profile:
    browser = Chromium(profile)
    try:
        browser.open(f"http://127.0.0.1:{server.server_port}/")
        for stall in [0, 300, 500]:
            advice = pour_through_stall(browser, stall)
            assert advice == "It all came out in one piece.", f"a stall of {stall} ms: {advice}"
    finally:
        browser.close()

print("ok")
