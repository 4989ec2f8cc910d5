"""Serves the built page and drives Chromium, for the scripts in this folder."""
import functools
import http.server
import json
import os
import shutil
import signal
import subprocess
import sys
import tempfile
import threading
import time

CHROMIUM = os.environ.get("CHROME") or os.environ.get("CHROME_PATH") or shutil.which("chromium")

# Notes each number of answers that the graph shows, however briefly.
WATCH_GRAPH = """
  window.counts = [];
  new MutationObserver(() => {
    const count = document.querySelector(".graph")?.querySelectorAll("circle, .miss, .lapse").length;
    if (count !== undefined && count !== counts.at(-1)) counts.push(count);
  }).observe(document, { childList: true, subtree: true });
"""


class Browser:
    """Chromium with one tab, driven through its debugging pipe, and killed when its block ends."""

    def __init__(self, profile):
        self.profile = profile

    def __enter__(self):
        (its_input, self.commands), (self.replies, its_output) = os.pipe(), os.pipe()
        self.process = subprocess.Popen(
            ["bash", "-c", f'exec "$@" 3<&{its_input} 4>&{its_output}', "-", CHROMIUM, "--headless"]
            + ["--no-sandbox", "--remote-debugging-pipe", f"--user-data-dir={self.profile}"],
            pass_fds=(its_input, its_output),
            start_new_session=True,
            stderr=subprocess.DEVNULL,
        )
        os.close(its_input)
        os.close(its_output)
        self.unread, self.session = b"", {}
        target = self.call("Target.createTarget", url="about:blank")
        self.session = self.call("Target.attachToTarget", flatten=True, **target)
        self.call("Page.enable")
        self.call("Page.addScriptToEvaluateOnNewDocument", source=WATCH_GRAPH)
        return self

    def __exit__(self, *_):
        if self.process.poll() is None:
            os.killpg(self.process.pid, signal.SIGKILL)
        self.process.wait()
        os.close(self.commands)
        os.close(self.replies)

    def call(self, method, **params):
        command = {"id": 1, "method": method, "params": params, **self.session}
        os.write(self.commands, json.dumps(command).encode() + b"\0")
        while True:
            while b"\0" not in self.unread:
                self.unread += os.read(self.replies, 65536) or sys.exit("Chromium has gone")
            text, self.unread = self.unread.split(b"\0", 1)
            if "id" in (message := json.loads(text)):
                return message["result"]

    def run(self, script):
        return self.call("Runtime.evaluate", expression=script, returnByValue=True)["result"].get("value")

    def wait_for(self, condition):
        deadline = time.monotonic() + 30
        while not self.run(f"Boolean({condition})"):
            assert time.monotonic() < deadline, f"this never came true: {condition}"
            time.sleep(0.02)

    def open(self, address):
        self.call("Page.navigate", url=address)
        self.wait_for("window.counts?.length")
        time.sleep(1)

    def press(self, label):
        button = (
            "[...document.querySelectorAll('button:enabled')]"
            f".find(it => (it.ariaLabel ?? it.textContent) == {json.dumps(label)})"
        )
        self.wait_for(button)
        time.sleep(0.6)
        self.run(f"{button}.click()")

    def expect_only(self, count):
        shown = self.run("counts")
        assert shown == [count], f"it should show {count} answers, and showed {shown}"

    def quit(self):
        self.session = {}
        self.call("Browser.close")
        self.process.wait()


class QuietHandler(http.server.SimpleHTTPRequestHandler):
    def log_message(self, *_):
        pass


def run_with_page(play):
    """Calls `play` with the page's address and an empty profile, or skips the script."""
    if not CHROMIUM:
        with open(os.environ["SKIP_FILE"], "w") as reason:
            reason.write("Chromium wasn't found.")
        sys.exit(0)

    handler = functools.partial(QuietHandler, directory=os.environ["SITE"])
    server = http.server.ThreadingHTTPServer(("127.0.0.1", 0), handler)
    threading.Thread(target=server.serve_forever, daemon=True).start()
    with tempfile.TemporaryDirectory(ignore_cleanup_errors=True) as profile:
        play(f"http://127.0.0.1:{server.server_port}/", profile)
