"""Plays the built site in Chromium, for what Stet's test tabs can't do: they have just one font
size, their zoom ends when the fingers lift, they hold only the mouse's left button, and they read
colors only from a canvas."""
import contextlib
import functools
import http.server
import json
import os
import shutil
import subprocess
import tempfile
import threading
import time

# The game gets a frame only when a test asks, so a ride is quick, and the same on any machine.
HAND_CRANKED_FRAMES = """{
  const waiting = new Map(), real = requestAnimationFrame
  let now = 0, last_id = 0
  window.requestAnimationFrame = callback => (waiting.set(++last_id, callback), last_id)
  window.cancelAnimationFrame = id => waiting.delete(id)
  window.drawn = () => new Promise(done => real(() => real(done)))
  window.run_frames = async count => {
    for (let frame = 0; frame < count; frame++) {
      now += 250
      for (const [id, callback] of [...waiting]) { waiting.delete(id); callback(now) }
      await scheduler.yield()
    }
  }
}"""


class QuietHandler(http.server.SimpleHTTPRequestHandler):
    def log_message(self, *_):
        pass


@contextlib.contextmanager
def open_game(width, height, is_phone=False, font=16, day=1):
    """Gives a Tab that shows the title card, in a browser of its own."""
    program = os.environ.get("CHROME") or os.environ.get("CHROME_PATH") or shutil.which("chromium")
    handler = functools.partial(QuietHandler, directory=os.environ["SITE"])
    with (
        http.server.ThreadingHTTPServer(("127.0.0.1", 0), handler) as server,
        tempfile.TemporaryDirectory(ignore_cleanup_errors=True) as profile,
    ):
        threading.Thread(target=server.serve_forever, daemon=True).start()

        # Chromium takes its commands on descriptor 3, and answers on 4.
        browser = subprocess.Popen(
            ["sh", "-c", 'exec "$@" 3<&0 4>&1 >/dev/null 2>&1', "sh", program, "--headless",
             "--no-sandbox", "--remote-debugging-pipe", f"--user-data-dir={profile}"],
            stdin=subprocess.PIPE, stdout=subprocess.PIPE,
        )
        try:
            tab = Tab(browser, is_phone)
            tab.resize(width, height)
            tab.set_font(font)
            tab.visit(f"http://127.0.0.1:{server.server_port}/?day={day}")
            yield tab
        finally:
            browser.terminate()
            browser.communicate()
            server.shutdown()


class Tab:
    def __init__(self, browser, is_phone):
        self.browser, self.is_phone = browser, is_phone
        self.session, self.last_id, self.unread = {}, 0, b""
        target = self.send("Target.createTarget", url="about:blank")
        self.session = self.send("Target.attachToTarget", flatten=True, **target)
        self.send("Page.enable")
        self.send("Page.addScriptToEvaluateOnNewDocument", source=HAND_CRANKED_FRAMES)
        self.send("Emulation.setTouchEmulationEnabled", enabled=is_phone, maxTouchPoints=5)

    def send(self, method, **params):
        self.last_id += 1
        command = {"id": self.last_id, "method": method, "params": params, **self.session}
        self.browser.stdin.write(json.dumps(command).encode() + b"\0")
        self.browser.stdin.flush()
        while True:
            while b"\0" not in self.unread:
                more = self.browser.stdout.read1()
                assert more, "Chromium has ended"
                self.unread += more
            text, self.unread = self.unread.split(b"\0", 1)
            reply = json.loads(text)
            if reply.get("id") == self.last_id:
                assert "error" not in reply, reply
                return reply["result"]

    def evaluate(self, script):
        reply = self.send("Runtime.evaluate", expression=script, awaitPromise=True, returnByValue=True)
        assert "exceptionDetails" not in reply, reply
        return reply["result"].get("value")

    def visit(self, address):
        self.send("Page.navigate", url=address)
        deadline = time.monotonic() + 60
        while not self.texts(".title-card"):
            assert time.monotonic() < deadline, "the page didn't load"
            time.sleep(0.05)

    def resize(self, width, height):
        self.width, self.height = width, height
        self.send("Emulation.setDeviceMetricsOverride", width=width, height=height,
                  deviceScaleFactor=1, mobile=self.is_phone)

    def set_font(self, pixels):
        self.send("Page.setFontSizes", fontSizes={"standard": pixels})

    def ride_for(self, seconds):
        self.evaluate(f"run_frames({seconds * 4})")

    def settle(self):
        """Waits for the page to be drawn, with whatever was arriving in its place."""
        self.evaluate("drawn().then(() => document.getAnimations().forEach(it => it.finish())).then(drawn)")

    def texts(self, selector):
        return self.evaluate(f"[...document.querySelectorAll(`{selector}`)].map(it => it.textContent)")

    def colors(self, selector):
        """The color of an element's text, and of its own background."""
        return self.evaluate(f"""{{
          const style = getComputedStyle(document.querySelector(`{selector}`));
          [style.color, style.backgroundColor]
        }}""")

    def zoom(self):
        return self.evaluate("visualViewport.scale")

    def boxes(self, selector):
        """The left, top, right and bottom of each match, on the screen as it's zoomed."""
        return self.evaluate(f"""[...document.querySelectorAll(`{selector}`)].map(element => {{
          const box = element.getBoundingClientRect(), {{ offsetLeft, offsetTop, scale }} = visualViewport
          return [box.left - offsetLeft, box.top - offsetTop, box.right - offsetLeft, box.bottom - offsetTop]
            .map(edge => edge * scale)
        }})""")

    def middle_of(self, selector):
        [(left, top, right, bottom)] = self.boxes(selector)
        return (left + right) / 2, (top + bottom) / 2

    def is_in_sight(self, selector):
        boxes = self.boxes(selector)
        return bool(boxes) and all(
            left >= 0 and top >= 0 and right <= self.width and bottom <= self.height
            for left, top, right, bottom in boxes
        )

    def overflows(self, selector):
        return self.evaluate(
            f"[...document.querySelectorAll(`{selector}`)].some(it => it.scrollWidth > it.clientWidth)"
        )

    def press(self, selector):
        """Presses a button from the keyboard, which reaches it wherever it is."""
        self.evaluate(f"document.querySelector(`{selector}`).focus()")
        self.send("Input.dispatchKeyEvent", type="keyDown", key="Enter", code="Enter", text="\r")
        self.send("Input.dispatchKeyEvent", type="keyUp", key="Enter", code="Enter")
        self.settle()

    def hold_mouse(self, button, place):
        x, y = place
        self.send("Input.dispatchMouseEvent", type="mousePressed", button=button, x=x, y=y, clickCount=1)
        self.settle()

    def touch(self, kind, *places):
        zoom = self.zoom()

        # The browser moves a broad finger's tap to a button that's near, as it does on a phone.
        fingers = [
            {"id": index, "x": x / zoom, "y": y / zoom, "radiusX": 20, "radiusY": 20}
            for index, (x, y) in enumerate(places)
        ]
        self.send("Input.dispatchTouchEvent", type=kind, touchPoints=fingers)

    def tap(self, place):
        """Taps a second after the last, by the page's clock, or Stet would drop a double tap."""
        self.evaluate("{ const now = performance.now.bind(performance); performance.now = () => now() + 1000 }")
        self.touch("touchStart", place)
        self.touch("touchEnd")
        self.settle()

    def slide(self, starts, ends):
        """Puts a finger on each start, slides them together to their ends, and lifts them."""
        self.touch("touchStart", *starts)
        for step in range(1, 11):
            self.touch("touchMove", *[
                (x + (end_x - x) * step / 10, y + (end_y - y) * step / 10)
                for (x, y), (end_x, end_y) in zip(starts, ends)
            ])
        self.touch("touchEnd")
        self.settle()

    def pinch(self, middle, gap_before, gap_after):
        x, y = middle
        self.slide(*[[(x - gap / 2, y), (x + gap / 2, y)] for gap in (gap_before, gap_after)])
