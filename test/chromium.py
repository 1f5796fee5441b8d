"""Plays the built site in Chromium, for what a page test hasn't got: a pen, and the window's pixels."""

import contextlib
import functools
import http.server
import json
import os
import select
import shutil
import signal
import subprocess
import tempfile
import threading
import time

COLUMNS, ROWS = 192, 128
PATIENCE_SECONDS = 120

# No button on a verdict acts in its first half second.
VERDICT_PAUSE_SECONDS = 0.6


class QuietHandler(http.server.SimpleHTTPRequestHandler):
    def log_message(self, *_):
        pass


@contextlib.contextmanager
def open_tab(graphics_flags=("--disable-gpu",)):
    """Serves the site that `stet test --scripts` has built, and gives a blank tab."""
    handler = functools.partial(QuietHandler, directory=os.environ["SITE"])
    server = http.server.ThreadingHTTPServer(("127.0.0.1", 0), handler)
    threading.Thread(target=server.serve_forever, daemon=True).start()
    with tempfile.TemporaryDirectory(ignore_cleanup_errors=True) as profile:
        browser = start_browser(profile, graphics_flags)
        try:
            yield Tab(browser, f"http://127.0.0.1:{server.server_port}")
        finally:
            os.killpg(browser.pid, signal.SIGKILL)
            browser.wait()


def start_browser(profile, graphics_flags):
    names = [os.environ.get("CHROME"), os.environ.get("CHROME_PATH"), "chromium", "google-chrome"]
    program = next((name for name in names if name and shutil.which(name)), None)
    assert program, "Chromium isn't on PATH, and CHROME_PATH doesn't name it"
    flags = ["--headless", "--remote-debugging-pipe", f"--user-data-dir={profile}"]
    flags += ["--disable-background-networking", "--force-color-profile=srgb", *graphics_flags]
    if os.environ.get("STET_NO_BROWSER_SANDBOX"):
        flags.append("--no-sandbox")

    # Chromium takes its commands on descriptor 3, and answers on 4.
    return subprocess.Popen(
        ["sh", "-c", 'exec "$@" 3<&0 4>&1 </dev/null >/dev/null 2>&1', "sh", program, *flags],
        stdin=subprocess.PIPE,
        stdout=subprocess.PIPE,
        start_new_session=True,
    )


class Tab:
    def __init__(self, browser, site):
        self.browser, self.site = browser, site
        self.unread, self.sent, self.session = b"", 0, {}
        self.has_navigated = False
        target = self.send("Target.createTarget", url="about:blank")
        self.session = self.send("Target.attachToTarget", flatten=True, **target)
        self.resize(1280, 800)

    def send(self, method, **params):
        self.sent += 1
        command = {"id": self.sent, "method": method, "params": params, **self.session}
        self.browser.stdin.write(json.dumps(command).encode() + b"\0")
        self.browser.stdin.flush()
        while (answer := self.receive()).get("id") != self.sent:
            pass
        assert "error" not in answer, f"{method}: {answer['error']}"
        return answer["result"]

    def receive(self):
        while b"\0" not in self.unread:
            assert select.select([self.browser.stdout], [], [], PATIENCE_SECONDS)[0], "Chromium hung"
            more = os.read(self.browser.stdout.fileno(), 1 << 20)
            assert more, "Chromium has quit"
            self.unread += more
        message, self.unread = self.unread.split(b"\0", 1)
        answer = json.loads(message)
        if answer.get("method") == "Page.frameNavigated":
            self.has_navigated |= answer["sessionId"] == self.session["sessionId"]
        return answer

    def reload(self):
        """Waits until the new page has replaced the old, since that cancels any call under way."""
        self.send("Page.enable")
        self.has_navigated = False
        self.send("Page.reload")
        while not self.has_navigated:
            self.receive()
        self.send("Page.disable")

    def call(self, function, *arguments):
        """Calls a JavaScript function in the page, and waits for its result."""
        expression = f"({function})(...{json.dumps(arguments)})"
        answer = self.send(
            "Runtime.evaluate", expression=expression, awaitPromise=True, returnByValue=True
        )
        assert "exceptionDetails" not in answer, answer["exceptionDetails"]
        return answer["result"].get("value")

    def settle(self):
        """Waits until the page has heard the last input, and drawn what came of it."""
        self.call("async () => { for (const _ of [1, 2]) await new Promise(requestAnimationFrame) }")

    def resize(self, width, height):
        self.send(
            "Emulation.setDeviceMetricsOverride",
            width=width,
            height=height,
            deviceScaleFactor=1,
            mobile=False,
        )

    def wait_until(self, condition, *arguments):
        deadline = time.monotonic() + PATIENCE_SECONDS
        while not self.call(condition, *arguments):
            assert time.monotonic() < deadline, f"never true: {condition} {arguments}"
            time.sleep(0.05)

    def wait_for(self, words):
        self.wait_until("words => document.body?.innerText.includes(words)", words)

    def button(self, label):
        return f"[...document.querySelectorAll('button')].find(it => it.innerText.trim() == {label!r})"

    def click(self, label):
        self.call(f"() => {self.button(label)}.click()")
        self.settle()

    def is_disabled(self, label):
        return self.call(f"() => {self.button(label)}.disabled")

    def box(self, element):
        return self.call(f"() => {element}.getBoundingClientRect().toJSON()")

    def texts(self, selector):
        return self.call("it => [...document.querySelectorAll(it)].map(it => it.innerText)", selector)

    def visit(self, address):
        """Opens the first screen. The old page is emptied, so that it can't pass for the new."""
        self.call("() => document.body.replaceChildren()")
        self.send("Page.navigate", url=self.site + address)
        self.wait_for("Enter the forest")

    def come_to_front(self):
        self.send("Page.bringToFront")

    def leave_site(self):
        self.send("Page.navigate", url="about:blank")

    def enter_forest(self):
        self.visit("/?forest=7")
        self.click("Enter the forest")

    def give_up_figure(self):
        self.wait_for("It has stopped.")
        self.click("I saw nothing")

    def wait_out_verdict_pause(self):
        time.sleep(VERDICT_PAUSE_SECONDS)

    def verdict_counts(self):
        """The cells that are painted inside, painted outside and left unpainted."""
        self.wait_for("Cells painted inside")
        return [int(text.replace(",", "")) for text in self.texts(".cells dd")]

    def press_menu_key(self):
        for event in ["rawKeyDown", "keyUp"]:
            self.send("Input.dispatchKeyEvent", type=event, windowsVirtualKeyCode=93)

    def visit_other_tab(self):
        other = self.send("Target.createTarget", url="about:blank")
        self.wait_until("() => !document.hasFocus()")
        self.send("Target.closeTarget", **other)
        self.come_to_front()
        self.wait_until("() => document.hasFocus()")

    def move_focus(self):
        self.call(f"() => {self.button('Brush')}.focus()")

    def place_of(self, cell):
        """Where in the window the middle of this (column, row) is."""
        box = self.box("document.querySelector('.clearing')")
        return {
            "x": box["x"] + (cell[0] + 0.5) * box["width"] / COLUMNS,
            "y": box["y"] + (cell[1] + 0.5) * box["height"] / ROWS,
        }


class Mouse:
    kind = "mouse"

    def __init__(self, tab):
        self.tab, self.place, self.is_down = tab, None, False

    def report(self, event, button="left", click_count=1):
        self.tab.send(
            "Input.dispatchMouseEvent",
            type=event,
            pointerType=self.kind,
            button=button,
            buttons=int(self.is_down),
            clickCount=click_count,
            **self.place,
        )

    def move(self, cell):
        self.place = self.tab.place_of(cell)
        self.report("mouseMoved", "left" if self.is_down else "none")

    def land(self, cell):
        self.place, self.is_down = self.tab.place_of(cell), True
        self.report("mousePressed")

    def open_menu(self):
        """Adds the right button. The menu takes both releases, so the page hears of neither."""
        self.tab.send(
            "Input.dispatchMouseEvent", type="mousePressed", button="right", buttons=3, **self.place
        )
        self.is_down = False

    def tap(self, label, click_count=1):
        """With a `click_count` of 2, it's just the second click of a double click."""
        box = self.tab.box(self.tab.button(label))
        self.place = {"x": box["x"] + box["width"] / 2, "y": box["y"] + box["height"] / 2}
        self.is_down = True
        self.report("mousePressed", click_count=click_count)
        self.is_down = False
        self.report("mouseReleased", click_count=click_count)

    def lift(self):
        self.is_down = False
        self.report("mouseReleased")


class Pen(Mouse):
    kind = "pen"


class Finger:
    def __init__(self, tab):
        self.tab = tab

    def report(self, event, points):
        self.tab.send("Input.dispatchTouchEvent", type=event, touchPoints=points)

    def move(self, cell):
        self.report("touchMove", [self.tab.place_of(cell)])

    def land(self, cell):
        self.report("touchStart", [self.tab.place_of(cell)])

    def lift(self):
        self.report("touchEnd", [])


class Keyboard:
    """Holds Space wherever the brush is, and steps it three cells at a time to the right."""

    def __init__(self, tab):
        self.tab, self.column = tab, 0

    def report(self, event, key):
        self.tab.send("Input.dispatchKeyEvent", type=event, key=key)

    def move(self, cell):
        for _ in range(self.column, cell[0], 3):
            self.report("keyDown", "ArrowRight")
            self.report("keyUp", "ArrowRight")
        self.column = cell[0]

    def land(self, cell):
        self.column = cell[0]
        self.report("keyDown", " ")

    def lift(self):
        self.report("keyUp", " ")


def drag(hand, *cells):
    """Leaves the hand down at the last cell."""
    hand.land(cells[0])
    for cell in cells[1:]:
        hand.move(cell)


def stroke(hand, *cells):
    drag(hand, *cells)
    hand.lift()
