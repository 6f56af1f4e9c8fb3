#!/usr/bin/env python3
"""Presses keys of other layouts on the built page.

A page test can't say where on the keyboard a letter is, so this drives Chromium itself.
"""
import functools
import http.server
import json
import os
import shutil
import signal
import subprocess
import sys
import tempfile
import threading
import time


class Tab:
    def __init__(self, browser):
        self.browser, self.unread, self.calls, self.session = browser, b"", 0, {}
        target = self.call("Target.createTarget", url="about:blank")["targetId"]
        self.session = self.call("Target.attachToTarget", targetId=target, flatten=True)

    def call(self, method, **params):
        self.calls += 1
        request = {"id": self.calls, "method": method, "params": params, **self.session}
        self.browser.stdin.write(json.dumps(request).encode() + b"\0")
        self.browser.stdin.flush()
        while True:
            while b"\0" not in self.unread:
                self.unread += self.browser.stdout.read1() or sys.exit("Chromium has stopped")
            message, self.unread = self.unread.split(b"\0", 1)
            reply = json.loads(message)
            if reply.get("id") == self.calls:
                return reply.get("result", {})

    def run(self, script):
        reply = self.call("Runtime.evaluate", expression=script, awaitPromise=True)
        return reply.get("result", {}).get("value")

    def wait_for(self, selector, text):
        while self.run(f"document.querySelector('{selector}')?.textContent") != text:
            time.sleep(0.05)

    def press(self, key, code):
        """Returns the count of moves, once the page has been drawn again."""
        for kind in ["keyDown", "keyUp"]:
            self.call("Input.dispatchKeyEvent", type=kind, key=key, code=code)
        self.run("new Promise(done => requestAnimationFrame(() => requestAnimationFrame(done)))")
        return self.run("document.querySelector('#moves').textContent")

    def flip(self):
        return [self.press(key, key) for key in ["ArrowRight", "Enter", "ArrowLeft", "Enter"]][-1]


def play(tab, address):
    tab.call("Page.navigate", url=address)
    tab.wait_for("header h2", "1. First Shade")
    tab.run("""localStorage["sidewinder-steps"] = '{"last_played":"The Whole Length"}'""")
    tab.call("Page.reload")
    tab.wait_for("header h2", "3. The Whole Length")

    assert tab.flip() == "1"
    assert tab.press("я", "KeyZ") == "0", "the Russian key in Z's place should undo"
    assert tab.flip() == "1"
    assert tab.press("y", "KeyZ") == "1", "the German key in Z's place shouldn't undo"
    assert tab.press("z", "KeyY") == "0", "the German z should undo"


def main():
    names = [os.environ.get("CHROME"), os.environ.get("CHROME_PATH"), "chromium", "google-chrome"]
    chromium = next((name for name in names if name and shutil.which(name)), None)
    if not chromium:
        with open(os.environ["SKIP_FILE"], "w") as reason:
            reason.write("Chromium wasn't found")
        return

    signal.signal(signal.SIGALRM, lambda *_: sys.exit("the page took too long"))
    signal.alarm(120)
    files = functools.partial(http.server.SimpleHTTPRequestHandler, directory=os.environ["SITE"])
    server = http.server.ThreadingHTTPServer(("127.0.0.1", 0), files)
    threading.Thread(target=server.serve_forever, daemon=True).start()
    with tempfile.TemporaryDirectory(ignore_cleanup_errors=True) as profile:
        # Chromium takes its calls on file 3, and answers on 4. As root, it can't make a sandbox.
        command = ["sh", "-c", 'exec "$@" 3<&0 4>&1 >/dev/null 2>&1', "sh", chromium, "--headless"]
        command += ["--remote-debugging-pipe", f"--user-data-dir={profile}"]
        command += ["--no-sandbox"] if os.getuid() == 0 else []
        with subprocess.Popen(command, stdin=subprocess.PIPE, stdout=subprocess.PIPE) as browser:
            try:
                play(Tab(browser), f"http://127.0.0.1:{server.server_port}/")
            finally:
                browser.terminate()


main()
