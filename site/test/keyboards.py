#!/usr/bin/env python3
"""Presses keys of other layouts on the built page.

A page test can't say where on the keyboard a letter is, so this drives Chromium itself.
"""
import functools
import http.server
import json
import os
import shutil
import signal
import subprocess
import sys
import tempfile
import threading
import time

ALT, CTRL, SHIFT = 1, 2, 8

# What each layout types in the places of a US keyboard's Z, Y, R, H, M and L. Some of the Hindi
# and Thai letters are vowel signs and tone marks.
PLACES = ["KeyZ", "KeyY", "KeyR", "KeyH", "KeyM", "KeyL"]
NOT_LATIN = ["янкрьд", "ЯНКРЬД", "ζυρημλ", "זטריצך", "ئغقاةم", "\u0946ब\u0940पसत", "ผ\u0e31พ\u0e49ทส"]

# Where each Latin layout has z, y, r, h, m and l: US, French and Dvorak.
LATIN = [
    PLACES,
    ["KeyW", "KeyY", "KeyR", "KeyH", "Semicolon", "KeyL"],
    ["Slash", "KeyT", "KeyO", "KeyJ", "KeyM", "KeyP"],
]


class Files(http.server.SimpleHTTPRequestHandler):
    can_load_search = True

    def do_GET(self):
        if "worker" in self.path and not Files.can_load_search:
            return self.send_error(503)
        super().do_GET()

    def end_headers(self):
        # A script that the browser had kept would load whatever the connection.
        if "worker" in self.path:
            self.send_header("Cache-Control", "no-store")
        super().end_headers()


class Tab:
    def __init__(self, browser):
        self.browser, self.unread, self.calls, self.session = browser, b"", 0, {}
        target = self.call("Target.createTarget", url="about:blank")["targetId"]
        self.session = self.call("Target.attachToTarget", targetId=target, flatten=True)

    def call(self, method, **params):
        self.calls += 1
        request = {"id": self.calls, "method": method, "params": params, **self.session}
        self.browser.stdin.write(json.dumps(request).encode() + b"\0")
        self.browser.stdin.flush()
        while True:
            while b"\0" not in self.unread:
                self.unread += self.browser.stdout.read1() or sys.exit("Chromium has stopped")
            message, self.unread = self.unread.split(b"\0", 1)
            reply = json.loads(message)
            if reply.get("id") == self.calls:
                return reply.get("result", {})

    def run(self, script):
        reply = self.call("Runtime.evaluate", expression=script, awaitPromise=True)
        return reply.get("result", {}).get("value")

    def wait_for(self, selector, text):
        while self.run(f"document.querySelector('{selector}')?.textContent") != text:
            time.sleep(0.05)

    def reload(self):
        self.run("document.querySelector('header h2').remove()")
        self.call("Page.reload")
        self.wait_for("header h2", "3. The Whole Length")

    def press(self, key, code, modifiers=0):
        """Returns the count of moves, once the page has been drawn again."""
        for kind in ["keyDown", "keyUp"]:
            self.call("Input.dispatchKeyEvent", type=kind, key=key, code=code, modifiers=modifiers)
        self.run("new Promise(done => requestAnimationFrame(() => requestAnimationFrame(done)))")
        return self.run("document.querySelector('#moves').textContent")

    def flip(self):
        return [self.press(key, key) for key in ["ArrowRight", "Enter", "ArrowLeft", "Enter"]][-1]


def play(tab, address):
    tab.call("Page.navigate", url=address)
    tab.wait_for("header h2", "1. First Shade")
    tab.run("""localStorage["sidewinder-steps"] = '{"last_played":"The Whole Length"}'""")
    tab.reload()

    assert tab.flip() == "1"
    assert tab.press("я", "KeyZ") == "0", "the Russian key in Z's place should undo"
    assert tab.flip() == "1"
    assert tab.press("y", "KeyZ") == "1", "the German key in Z's place shouldn't undo"
    assert tab.press("z", "KeyY") == "0", "the German z should undo"

    for letters in NOT_LATIN:
        try_shortcuts(tab, zip(letters, PLACES))
    for places in LATIN:
        try_shortcuts(tab, zip("zyrhml", places))

    # Latin letters, and keys that type no letter, don't go by their place.
    assert tab.flip() == "1"
    for key in ["w", "é", "ı", "ß", "µ", ";", "«", "؟", "٣", "Dead"]:
        assert tab.press(key, "KeyZ") == "1", f"{key} shouldn't undo"
    assert tab.press("Ω", "KeyZ", ALT) == tab.press("Я", "KeyZ", SHIFT) == "1"

    # Thai has a letter in the place of the question mark.
    tab.press("ฦ", "Slash", SHIFT)
    assert tab.run("document.querySelector('dialog h2')?.textContent") == "How to play"


def try_shortcuts(tab, keys):
    undo, redo, restart, hint, sound, levels = keys
    counts = [tab.flip(), tab.press(*undo), tab.press(*redo), tab.press(*restart)]
    counts += [tab.press(*undo, CTRL), tab.press(*undo, CTRL | SHIFT)]
    assert counts == ["1", "0", "1", "0", "1", "0"], (undo, counts)

    tab.press(*hint)
    assert tab.run("document.querySelector('.advice').textContent").endswith("the glow."), hint
    for is_on in ["false", "true"]:
        tab.press(*sound)
        assert tab.run("document.querySelector('[aria-label=Sound]').ariaPressed") == is_on, sound
    tab.press(*levels)
    assert tab.run("document.querySelector('dialog h2')?.textContent") == "Levels", levels

    # The hint would otherwise still be on show for the next layout.
    tab.reload()


def main(play):
    names = [os.environ.get("CHROME"), os.environ.get("CHROME_PATH"), "chromium", "google-chrome"]
    chromium = next((name for name in names if name and shutil.which(name)), None)
    if not chromium:
        with open(os.environ["SKIP_FILE"], "w") as reason:
            reason.write("Chromium wasn't found")
        return

    signal.signal(signal.SIGALRM, lambda *_: sys.exit("the page took too long"))
    signal.alarm(300)
    files = functools.partial(Files, directory=os.environ["SITE"])
    server = http.server.ThreadingHTTPServer(("127.0.0.1", 0), files)
    threading.Thread(target=server.serve_forever, daemon=True).start()
    with tempfile.TemporaryDirectory(ignore_cleanup_errors=True) as profile:
        # Chromium takes its calls on file 3, and answers on 4. As root, it can't make a sandbox.
        command = ["sh", "-c", 'exec "$@" 3<&0 4>&1 >/dev/null 2>&1', "sh", chromium, "--headless"]
        command += ["--remote-debugging-pipe", f"--user-data-dir={profile}"]
        command += ["--no-sandbox"] if os.getuid() == 0 else []
        with subprocess.Popen(command, stdin=subprocess.PIPE, stdout=subprocess.PIPE) as browser:
            try:
                play(Tab(browser), f"http://127.0.0.1:{server.server_port}/")
            finally:
                browser.terminate()


if __name__ == "__main__":
    main(play)
