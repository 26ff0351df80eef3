#!/usr/bin/env python3
"""Tests the built site for what a page test has no way to set up or to read."""
import functools
import http.server
import itertools
import json
import os
import random
import shutil
import subprocess
import tempfile
import threading
import time
import unittest

CHROMIUM = os.environ.get("CHROME_PATH") or shutil.which("chromium") or "chrome-headless-shell"

# Notes the pitch that each tone begins at, and the loudest sample that goes to the speaker.
EAR = """
  var pitches = [], loudest = 0, meter
  const {connect} = AudioNode.prototype, {setValueAtTime} = AudioParam.prototype
  const {start} = OscillatorNode.prototype
  AudioParam.prototype.setValueAtTime = function (value, time) {
    this.first ??= value
    return setValueAtTime.call(this, value, time)
  }
  OscillatorNode.prototype.start = function (time) {
    pitches.push(this.frequency.first)
    start.call(this, time)
  }
  AudioNode.prototype.connect = function (next) {
    if (next == this.context.destination) {
      connect.call(this, meter ??= new AnalyserNode(this.context, {fftSize: 32768}))
    }
    return connect.call(this, next)
  }
  setInterval(() => {
    const samples = new Float32Array(32768)
    meter?.getFloatTimeDomainData(samples)
    loudest = Math.max(loudest, ...samples)
  }, 200)
"""


# A browser that won't let a page copy anything.
LOCKED_CLIPBOARD = """
  navigator.clipboard.writeText = () => Promise.reject(new DOMException("", "NotAllowedError"))
  document.execCommand = () => false
"""

FULL_STORAGE = """
  Storage.prototype.setItem = () => { throw new DOMException("", "QuotaExceededError") }
"""


def homemade(marks):
    """The address of a map called "A", whose marks are explained in site/src/link.stet."""
    return "/?homemade=41-" + marks.replace(" ", "")


LITTLE_MAP = homemade("mmHmmmm mmmmmmm HHmmAmm mmmmmmm mmmmHmm mmmmmmm WWWWWW b3E1")


def square(name):
    """The selector for a square, which is named by its column and its row, such as "c2"."""
    column, row = name
    return f"#square-{(int(row) - 1) * 7 + 'abcdefg'.index(column)}"


class QuietHandler(http.server.SimpleHTTPRequestHandler):
    def log_message(self, *_):
        pass


class Tab:
    """A tab of the built site, which is driven by Chromium's DevTools protocol."""

    def __init__(self):
        handler = functools.partial(QuietHandler, directory=os.environ["SITE"])
        self.server = http.server.ThreadingHTTPServer(("127.0.0.1", 0), handler)
        threading.Thread(target=self.server.serve_forever, daemon=True).start()

        # Chromium reads commands from descriptor 3, and answers on 4.
        self.profile = tempfile.mkdtemp()
        self.browser = subprocess.Popen(
            ["sh", "-c", 'exec "$@" 3<&0 4>&1 >/dev/null 2>&1', "sh", CHROMIUM, "--headless",
             "--no-sandbox", "--disable-background-networking", "--remote-debugging-pipe",
             "--window-size=1280,900", f"--user-data-dir={self.profile}"],
            stdin=subprocess.PIPE, stdout=subprocess.PIPE)
        self.unread = b""
        self.has_navigated = False
        self.session = {}
        target = self.send("Target.createTarget", url="about:blank")
        self.session = self.send("Target.attachToTarget", flatten=True, **target)
        self.send("Page.enable")

    def close(self):
        self.browser.terminate()
        self.browser.communicate()
        self.server.shutdown()
        self.server.server_close()
        shutil.rmtree(self.profile, ignore_errors=True)

    def send(self, method, **params):
        command = {"id": 1, "method": method, "params": params, **self.session}
        self.browser.stdin.write(json.dumps(command).encode() + b"\0")
        self.browser.stdin.flush()
        while "id" not in (reply := self.receive()):
            pass
        assert "result" in reply, reply
        return reply["result"]

    def receive(self):
        while b"\0" not in self.unread:
            more = self.browser.stdout.read1()
            assert more, "Chromium has gone"
            self.unread += more
        text, self.unread = self.unread.split(b"\0", 1)
        message = json.loads(text)
        if message.get("method") in ["Page.frameNavigated", "Page.navigatedWithinDocument"]:
            # A page may rewrite its own entry in the history at any time, even as it's being left.
            self.has_navigated |= message["params"].get("navigationType") != "historyApi"
        return message

    def run(self, script):
        reply = self.send("Runtime.evaluate", expression=script, awaitPromise=True)
        assert "exceptionDetails" not in reply, reply
        return reply["result"].get("value")

    def wait_for(self, selector):
        deadline = time.monotonic() + 30
        while not self.run(f"document.querySelector({selector!r}) != null"):
            assert time.monotonic() < deadline, f"{selector} never appeared"
            time.sleep(0.05)

    def settle(self):
        self.run("new Promise(done => requestAnimationFrame(() => requestAnimationFrame(done)))")

    def navigate(self, method, **params):
        self.has_navigated = False
        self.send(method, **params)
        while not self.has_navigated:
            self.receive()
        self.wait_for(".tile")
        self.settle()

    def visit(self, address):
        self.navigate("Page.navigate", url=f"http://127.0.0.1:{self.server.server_port}{address}")

    def reload(self):
        self.navigate("Page.reload")

    def history(self):
        """The tab's entries, by how far forward each one is. Those for Back are negative."""
        history = self.send("Page.getNavigationHistory")
        return dict(enumerate(history["entries"], start=-history["currentIndex"]))

    def go(self, steps):
        self.navigate("Page.navigateToHistoryEntry", entryId=self.history()[steps]["id"])

    def choose(self, selector):
        """Clicks it with the mouse, and waits until the page has drawn its answer."""
        box = f"document.querySelector({selector!r}).getBoundingClientRect()"
        x, y = self.run(f"{box}.x + {box}.width / 2"), self.run(f"{box}.y + {box}.height / 2")
        for kind in ["mousePressed", "mouseReleased"]:
            self.send("Input.dispatchMouseEvent", type=kind, x=x, y=y, button="left", clickCount=1)
        self.settle()

    def choose_map(self, number):
        self.choose(f"nav a[href='?map={number}']")

    def pull(self, names):
        """Pulls each of the squares, such as "c2 e5". It doesn't wait for the train to stop, so
        motion has to be reduced for more than one."""
        for name in names.split():
            self.choose(square(name))

    def press(self, key):
        for kind in ["keyDown", "keyUp"]:
            self.send("Input.dispatchKeyEvent", type=kind, key=key)

    def text(self, selector):
        return self.run(f"document.querySelector({selector!r})?.textContent")

    def read_each(self, selector, name):
        listed = f"[...document.querySelectorAll({selector!r})].map(element => element.{name})"
        return json.loads(self.run(f"JSON.stringify({listed})"))

    def set_media(self, features):
        listed = [{"name": name, "value": value} for name, value in features.items()]
        self.send("Emulation.setEmulatedMedia", features=listed)

    def picture(self):
        self.run("document.getAnimations().forEach(animation => animation.finish())")
        return self.send("Page.captureScreenshot")["data"]


class BuiltSite(unittest.TestCase):
    def setUp(self):
        self.tab = Tab()
        self.addCleanup(self.tab.close)

    def test_each_mark_on_the_map_shows_in_each_theme(self):
        for scheme, forced in itertools.product(["light", "dark"], ["none", "active"]):
            theme = {"prefers-color-scheme": scheme, "forced-colors": forced}
            self.tab.set_media({**theme, "prefers-reduced-motion": "reduce"})
            self.tab.visit("/?map=6")
            self.tab.press("r")
            self.tab.pull("b4")  # This pull serves Bramble.
            self.tab.press("h")
            self.tab.wait_for(".hinted")
            for mark in ["hinted", "open", "site", "held", "served"]:
                with self.subTest(mark=mark, **theme):
                    marked = self.tab.picture()
                    self.tab.run(f"document.querySelector('.{mark}').classList.remove('{mark}')")
                    self.assertTrue(self.tab.picture() != marked, "the mark can't be seen")

    def test_none_of_the_old_track_shows_through_the_preview(self):
        self.tab.set_media({"prefers-reduced-motion": "reduce"})
        self.tab.visit("/?uncharted=4242")
        self.tab.press("h")
        self.tab.wait_for(".ghost-track")
        previewed = self.tab.picture()
        self.tab.run("document.querySelector('[data-tile=\"25\"] .track').remove()")  # It's on e4.
        self.assertTrue(self.tab.picture() == previewed, "the old straight can be seen")

    def test_a_link_that_cannot_be_copied_is_shown_and_selected(self):
        self.tab.visit(LITTLE_MAP)
        self.tab.run(LOCKED_CLIPBOARD)
        self.tab.choose(".map-tools button + button")
        self.tab.wait_for(".map-tools input:focus")
        self.assertEqual(self.tab.run("getSelection().toString()"), self.tab.run("location.href"))
        self.assertEqual(self.tab.text(".map-tools [role=status]"), "")

    def test_the_longest_searches_answer_within_five_seconds(self):
        def answer_to(step, argument):
            start = time.monotonic()
            step(argument)
            news = self.tab.text(".news")
            self.assertLess(time.monotonic() - start, 5)
            return news

        for marks in [
            "XXXXXXX XXXXXXX HHmmmmm XXXXXXX XXXXXXX Ammmmmm WWWWWW b3E1",
            "FZFZFZA XXXXXXB XXmXXXC XXXXXXD XXXXXXo LXJLXJo EEEEEE c2S1",  # Its runs are long.
        ]:
            self.assertIn("doesn't hold a map", answer_to(self.tab.visit, homemade(marks)))

        # Pulling f4 takes away the only way over the lakes.
        self.tab.set_media({"prefers-reduced-motion": "reduce"})
        self.tab.visit(homemade("ZXXXXXX XXXXXXX HHmmmmm oooooXo mmmmmam XXXXXXX WWWWWW b3E1"))
        self.tab.pull("f4")
        self.assertIn("too many ways", answer_to(self.tab.press, "h"))
        self.tab.choose(".map-tools button")
        self.tab.wait_for(".palette")
        self.tab.choose(square("a1"))  # A straight takes the place of the only curve.
        self.assertIn("too many ways", answer_to(self.tab.choose, ".finish .primary"))

    def test_each_sound_of_a_game_reaches_the_speaker(self):
        self.tab.visit("/?map=1")
        self.tab.run(EAR)
        self.tab.pull("c2")
        self.tab.wait_for(square("e3") + ".site")  # The train has stopped.
        self.tab.pull("e5")
        self.tab.wait_for(".arrival")
        self.assertGreater(self.tab.run("loudest"), 0.05)
        first_pitches = dict(lift=260, clack=880, thud=170, chuff=130, bell=1046.5, whistle=587.3)
        heard = list(dict.fromkeys(json.loads(self.tab.run("JSON.stringify(pitches)"))))
        self.assertEqual([pitch for pitch in heard if pitch in first_pitches.values()],
                         list(first_pitches.values()))


class BackAndForward(unittest.TestCase):
    """Chromium keeps a page that's been left, and shows it again without loading it."""

    def setUp(self):
        self.tab = Tab()
        self.addCleanup(self.tab.close)
        self.tab.set_media({"prefers-reduced-motion": "reduce"})

    def begin_and_load_again(self, number, pulls):
        self.tab.visit(f"/?map={number}")
        self.tab.pull(pulls)
        self.tab.run("var isFirstPage = true")
        self.tab.visit("/?map=2")
        self.tab.choose_map(number)

    def back_to_the_first_page(self):
        self.tab.go(-1)
        self.tab.go(-1)
        self.assertTrue(self.tab.run("window.isFirstPage"), "the page wasn't kept")

    def test_back_shows_the_later_journey_and_it_goes_on(self):
        self.begin_and_load_again(12, "d4")
        self.tab.pull("a1 d4 a2 d5")
        self.back_to_the_first_page()
        self.assertEqual(self.tab.text("#pulls"), "5")
        self.assertEqual(self.tab.text(".news"), "The train is where you left it.")
        self.tab.pull("g5")
        self.tab.reload()
        self.assertEqual(self.tab.text("#pulls"), "6")

    def test_back_shows_the_help_that_was_taken_later(self):
        self.begin_and_load_again(3, "e3")
        self.tab.press("h")
        self.back_to_the_first_page()
        self.assertEqual(self.tab.text("#pulls"), "1")
        self.assertEqual(self.tab.text(".stamp"), "With help: no stars")
        self.tab.pull("b6 e6")
        self.assertEqual(self.tab.text(".verdict"),
                         "3 pulls, with help. Play it again on your own for stars.")
        self.assertIsNone(self.tab.text("#best"))

    def test_back_shows_a_new_game_if_the_journey_was_won_later(self):
        self.begin_and_load_again(3, "e3")
        self.tab.pull("b6 e6")
        self.back_to_the_first_page()
        self.assertEqual(self.tab.text("#pulls"), "0")
        self.assertEqual(self.tab.text(".controls :disabled"), "Undo")
        self.assertEqual(self.tab.text("#best"), "3")

    def test_back_keeps_a_journey_that_could_not_be_written(self):
        self.tab.visit("/?map=3")
        self.tab.run(FULL_STORAGE)
        self.tab.pull("e3")
        self.tab.visit("/?map=2")
        self.tab.go(-1)
        self.assertEqual(self.tab.run("localStorage.getItem('borrowed-track.unfinished')"), None)
        self.assertEqual(self.tab.text("#pulls"), "1")

    def test_back_shows_what_was_drawn_later_and_drawing_goes_on(self):
        def straights_in_the_first_row():
            labels = self.tab.read_each(".square", "ariaLabel")
            return sum("straight" in label for label in labels[:7])

        self.tab.visit("/?workshop")
        self.tab.choose(square("a1"))
        self.tab.run("var isFirstPage = true")
        self.tab.visit("/?map=2")
        self.tab.choose(".make")
        self.tab.choose(square("b1"))
        self.back_to_the_first_page()
        self.assertEqual(straights_in_the_first_row(), 2)
        self.tab.choose(square("c1"))
        self.tab.reload()
        self.assertEqual(straights_in_the_first_row(), 3)

    def test_leaving_the_page_ends_a_visit_to_the_name(self):
        self.tab.visit("/?map=3")
        self.tab.visit("/?workshop")
        self.tab.choose(".finish input")
        for letters in ["Fen", "land"]:
            self.tab.send("Input.insertText", text=letters)
        self.tab.go(-1)
        self.tab.go(1)
        self.tab.send("Input.insertText", text="s")  # The cursor is still there.
        for name in ["Fenlands", "Fenland", ""]:
            self.assertEqual(self.tab.read_each(".finish input", "value"), [name])
            self.tab.choose(".finish button")  # This is Undo.

    def test_however_a_map_is_left_and_come_back_to_its_journey_is_as_it_was(self):
        tab, rng = self.tab, random.Random(1)
        addresses = ["/?map=3", "/?map=12", "/?uncharted=1", LITTLE_MAP]
        fresh = {}
        for address in addresses:
            tab.visit(address)
            fresh[address] = self.journey()

        left, kept_pages_shown = dict(fresh), 0
        for step in range(120):
            tab.run("var wasKept = false; onpageshow = event => wasKept = event.persisted")
            self.leave_at_random(rng, addresses)
            kept_pages_shown += tab.run("window.wasKept == true")
            address = "/" + tab.run("location.search")
            if address == "/?workshop":
                continue

            self.assertEqual(self.journey(), left[address], f"step {step}, at {address}")
            self.play_at_random(rng)
            left[address] = fresh[address] if tab.text(".arrival") else self.journey()
            if rng.random() < 0.2:
                tab.choose(".controls button:nth-child(4)")  # The map is left during Show me.

        self.assertGreater(kept_pages_shown, 10)

    def journey(self):
        tab = self.tab
        return tab.text("#pulls"), tab.text(".stamp"), tab.read_each(".square", "ariaLabel")

    def play_at_random(self, rng):
        for _ in range(2):
            squares = self.tab.read_each(".square.open", "id")
            if squares and rng.random() < 0.7:
                self.tab.choose("#" + rng.choice(squares))
            else:
                self.tab.press(rng.choice("hzzr"))

    def leave_at_random(self, rng, addresses):
        tab, history = self.tab, self.tab.history()
        elsewhere = [steps for steps, entry in history.items()
                     if abs(steps) <= 3 and entry["url"] not in [history[0]["url"], "about:blank"]]
        match rng.choice(["load", "load", "stop", "workshop", "reload"] + ["history"] * 5):
            case "load":
                tab.visit(rng.choice(addresses))
            case "stop":
                tab.choose_map(12 if history[0]["url"].endswith("?map=3") else 3)
            case "workshop":
                tab.choose(".make")
            case "history" if elsewhere:
                tab.go(rng.choice(elsewhere))
            case _:
                tab.reload()


if __name__ == "__main__":
    unittest.main()
