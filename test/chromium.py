"""Opens the built site in Chromium, for the scripts in this folder.

A page test can't listen to the speakers, look at the screen's pixels or make the browser refuse
something, so these scripts drive Chromium themselves, by its DevTools protocol.
"""
import contextlib
import functools
import http.server
import json
import os
import select
import shutil
import subprocess
import sys
import tempfile
import threading
import time

# How long anything may take. It's generous, since only a failing test waits for all of it.
PATIENCE_SECONDS = 60

# The site has to work from any folder, so it's served from one.
FOLDER = "/some/folder"


def expect(is_true, rule, found):
    if not is_true:
        sys.exit(f"Expected that {rule}, but found {found}")


class Tab:
    def __init__(self, process, origin):
        self.process, self.origin = process, origin
        self.unread, self.last_id, self.session = b"", 0, None
        target = self.call("Target.createTarget", url="about:blank")["targetId"]
        self.session = self.call("Target.attachToTarget", targetId=target, flatten=True)["sessionId"]
        self.call("Page.enable")
        self.resize(1280, 800)

    def call(self, method, **params):
        self.last_id += 1
        request = {"id": self.last_id, "method": method, "params": params}
        if self.session:
            request["sessionId"] = self.session
        self.process.stdin.write(json.dumps(request).encode() + b"\0")
        self.process.stdin.flush()
        while (reply := self.next_message()).get("id") != self.last_id:
            pass
        expect("error" not in reply, f"Chromium accepts {method}", reply.get("error"))
        return reply["result"]

    def next_message(self):
        while b"\0" not in self.unread:
            is_ready = select.select([self.process.stdout], [], [], PATIENCE_SECONDS)[0]
            more = is_ready and os.read(self.process.stdout.fileno(), 1 << 20)
            expect(more, "Chromium answers", "that it has hung or ended")
            self.unread += more
        message, self.unread = self.unread.split(b"\0", 1)
        return json.loads(message)

    def run(self, script):
        reply = self.call("Runtime.evaluate", expression=script, awaitPromise=True, returnByValue=True)
        expect("exceptionDetails" not in reply, f"`{script[:80]}` runs", reply.get("exceptionDetails"))
        return reply["result"].get("value")

    def wait_until(self, condition):
        deadline = time.monotonic() + PATIENCE_SECONDS
        while not self.run(f"Boolean({condition})"):
            if time.monotonic() > deadline:
                expect(False, f"`{condition}` comes true", repr(self.run("document.body.innerText")))
            time.sleep(0.05)

    def wait_for_text(self, text):
        self.wait_until(f"document.body?.innerText.includes({json.dumps(text)})")

    def run_before_each_page(self, script):
        self.call("Page.addScriptToEvaluateOnNewDocument", source=script)

    def visit(self, query=""):
        self.run("window.isLastPage = true")
        self.call("Page.navigate", url=f"{self.origin}{FOLDER}/{query}")
        self.wait_until("!window.isLastPage && document.querySelector('.singers')")

    def resize(self, width, height, pixel_ratio=1):
        self.call(
            "Emulation.setDeviceMetricsOverride",
            width=width, height=height, deviceScaleFactor=pixel_ratio, mobile=False,
        )

    def click(self, label):
        x, y = self.run(f"""{{
            const button = [...document.querySelectorAll("button")]
                .find(it => (it.ariaLabel ?? it.textContent) == {json.dumps(label)})
            const box = button.getBoundingClientRect();
            [box.x + box.width / 2, box.y + box.height / 2]
        }}""")
        for kind in ["mousePressed", "mouseReleased"]:
            self.call("Input.dispatchMouseEvent", type=kind, x=x, y=y, button="left", clickCount=1)

    def press(self, *keys):
        for key in keys:
            for kind in ["keyDown", "keyUp"]:
                self.call("Input.dispatchKeyEvent", type=kind, key=key)


class SiteHandler(http.server.SimpleHTTPRequestHandler):
    def translate_path(self, path):
        if path.startswith("/test/"):
            return os.path.join(os.path.dirname(__file__), os.path.basename(path))
        if path.startswith(f"{FOLDER}/"):
            return super().translate_path(path.removeprefix(FOLDER))
        return ""

    def log_message(self, *_):
        pass


def start_chromium(profile, has_scrollbars):
    names = [os.environ.get("CHROME_PATH"), "chromium", "chromium-browser", "google-chrome"]
    program = next((name for name in names if name and shutil.which(name)), None)
    expect(program, "Chromium is on PATH, or named by CHROME_PATH", "none")
    flags = [
        "--headless", "--remote-debugging-pipe", f"--user-data-dir={profile}", "--mute-audio",
        "--autoplay-policy=document-user-activation-required", "--disable-background-networking",
        "--disable-component-update", "--disable-dev-shm-usage",
    ]
    if not has_scrollbars:
        flags.append("--hide-scrollbars")
    if os.environ.get("STET_NO_BROWSER_SANDBOX") == "1":
        flags.append("--no-sandbox")

    # Chromium reads commands from descriptor 3 and answers on 4, and it ends when they're closed.
    return subprocess.Popen(
        ["sh", "-c", 'exec "$@" 3<&0 4>&1 </dev/null >/dev/null 2>&1', "sh", program, *flags],
        stdin=subprocess.PIPE, stdout=subprocess.PIPE,
    )


@contextlib.contextmanager
def blank_tab(has_scrollbars=False):
    handler = functools.partial(SiteHandler, directory=os.environ["SITE"])
    with (
        http.server.ThreadingHTTPServer(("127.0.0.1", 0), handler) as server,
        tempfile.TemporaryDirectory(ignore_cleanup_errors=True) as profile,
    ):
        threading.Thread(target=server.serve_forever, daemon=True).start()
        process = start_chromium(profile, has_scrollbars)
        try:
            yield Tab(process, f"http://127.0.0.1:{server.server_port}")
        finally:
            process.terminate()
            process.wait()
            server.shutdown()
