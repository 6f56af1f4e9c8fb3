"""Drives the built page in Chromium, for the scripts beside it. It isn't a test itself."""
import base64
import functools
import http.server
import json
import os
import shutil
import signal
import subprocess
import sys
import tempfile
import threading
import time
import zlib

Files = http.server.SimpleHTTPRequestHandler

# The layout of level 13, as a link has it.
LEVEL_13 = "sssssoso-s8sssbxss-s7sssssbsh-s65sxsssh-sss4sssbhh-ss3sssxso-12ssssss"


def link_to(code, name):
    body = f"{code}.{base64.urlsafe_b64encode(name.encode()).decode().rstrip('=')}"
    return f"#{body}.{zlib.crc32(body.encode()):08x}"


class Tab:
    def __init__(self, browser):
        self.browser, self.unread, self.calls, self.session = browser, b"", 0, {}
        target = self.call("Target.createTarget", url="about:blank")["targetId"]
        self.session = self.call("Target.attachToTarget", targetId=target, flatten=True)

    def call(self, method, **params):
        self.calls += 1
        request = {"id": self.calls, "method": method, "params": params, **self.session}
        self.browser.stdin.write(json.dumps(request).encode() + b"\0")
        self.browser.stdin.flush()
        while True:
            while b"\0" not in self.unread:
                self.unread += self.browser.stdout.read1() or sys.exit("Chromium has stopped")
            message, self.unread = self.unread.split(b"\0", 1)
            reply = json.loads(message)
            if reply.get("id") == self.calls:
                return reply.get("result", {})

    def run(self, script):
        reply = self.call("Runtime.evaluate", expression=script, awaitPromise=True)
        return reply.get("result", {}).get("value")

    def text_of(self, selector):
        return self.run(f"document.querySelector('{selector}')?.textContent")

    def wait_for(self, selector, text):
        while self.text_of(selector) != text:
            time.sleep(0.05)

    def wait_for_drawing(self):
        self.run("new Promise(done => requestAnimationFrame(() => requestAnimationFrame(done)))")

    def visit(self, address):
        """Keeps the page that's open if only what's after the "#" changes."""
        self.call("Page.navigate", url=address)

    def load(self, address):
        """Always loads the page afresh."""
        self.visit("about:blank")
        self.wait_for("body", "")
        self.visit(address)

    def reload(self):
        """Returns once the new page shows a board, which is after any level's check."""
        self.run("document.querySelector('main').remove()")
        self.call("Page.reload")
        self.wait_for("header h1", "Sidewinder Steps")

    def click(self, label):
        self.run(f"""[...document.querySelectorAll('button')]
            .find(button => button.textContent == {json.dumps(label)}).click()""")
        self.wait_for_drawing()

    def press(self, key, code, modifiers=0):
        """Returns the count of moves, once the page has been drawn again."""
        for kind in ["keyDown", "keyUp"]:
            self.call("Input.dispatchKeyEvent", type=kind, key=key, code=code, modifiers=modifiers)
        self.wait_for_drawing()
        return self.text_of("#moves")


def main(play, files=Files):
    """Calls `play` with a tab and the address at which `files` serves the built site."""
    names = [os.environ.get("CHROME"), os.environ.get("CHROME_PATH"), "chromium", "google-chrome"]
    chromium = next((name for name in names if name and shutil.which(name)), None)
    if not chromium:
        with open(os.environ["SKIP_FILE"], "w") as reason:
            reason.write("Chromium wasn't found")
        return

    signal.signal(signal.SIGALRM, lambda *_: sys.exit("the page took too long"))
    signal.alarm(300)
    handler = functools.partial(files, directory=os.environ["SITE"])
    server = http.server.ThreadingHTTPServer(("127.0.0.1", 0), handler)
    threading.Thread(target=server.serve_forever, daemon=True).start()
    with tempfile.TemporaryDirectory(ignore_cleanup_errors=True) as profile:
        # Chromium takes its calls on file 3, and answers on 4. As root, it can't make a sandbox.
        command = ["sh", "-c", 'exec "$@" 3<&0 4>&1 >/dev/null 2>&1', "sh", chromium, "--headless"]
        command += ["--remote-debugging-pipe", f"--user-data-dir={profile}"]
        command += ["--no-sandbox"] if os.getuid() == 0 else []
        with subprocess.Popen(command, stdin=subprocess.PIPE, stdout=subprocess.PIPE) as browser:
            try:
                play(Tab(browser), f"http://127.0.0.1:{server.server_port}/")
            finally:
                browser.terminate()
