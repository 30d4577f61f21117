"""Plays the built site in Chromium, for what a page test can't bring about.

It talks to the browser's debugging protocol over a pipe. Places are given in the slab's cells.
"""
import base64
import contextlib
import functools
import http.server
import json
import os
import select
import shutil
import subprocess
import tempfile
import threading
import time

from .picture import Picture

PATIENCE = 60  # In seconds.


class Site(http.server.SimpleHTTPRequestHandler):
    def log_message(self, *_):
        pass


@contextlib.contextmanager
def open_game(slab, size=(1280, 800), flags=()):
    """Opens a slab in a new browser, with nothing saved."""
    program = os.environ.get("CHROME_PATH") or shutil.which("chromium") or "google-chrome"
    handler = functools.partial(Site, directory=os.environ["SITE"])
    server = http.server.ThreadingHTTPServer(("127.0.0.1", 0), handler)
    threading.Thread(target=server.serve_forever, daemon=True).start()
    with tempfile.TemporaryDirectory(ignore_cleanup_errors=True) as profile:
        # Chromium wants its pipes as files 3 and 4, and has no sandbox for root.
        command = ["sh", "-c", 'exec "$@" 3<&0 4>&1 >/dev/null 2>&1', "sh", program, "--headless"]
        command += ["--remote-debugging-pipe", f"--user-data-dir={profile}", "--mute-audio", *flags]
        command += ["--no-sandbox"] if os.geteuid() == 0 else []
        process = subprocess.Popen(command, stdin=subprocess.PIPE, stdout=subprocess.PIPE)
        try:
            tab = Tab(process, size)
            tab.send("Page.navigate", url=f"http://127.0.0.1:{server.server_port}/?slab={slab}")
            tab.wait_for("document.querySelector('#cutters') !== null")
            yield tab
            assert not tab.errors, tab.errors
        finally:
            process.terminate()
            process.wait()
            server.shutdown()


def eventually(is_true, complaint):
    deadline = time.monotonic() + PATIENCE
    while not is_true():
        assert time.monotonic() < deadline, complaint
        time.sleep(0.05)


class Tab:
    def __init__(self, process, size):
        self.process, self.unread, self.last_id, self.errors = process, b"", 0, []
        target = self.tell_browser("Target.createTarget", url="about:blank")
        self.session = self.tell_browser("Target.attachToTarget", flatten=True, **target)
        self.send("Runtime.enable")
        self.send(
            "Emulation.setDeviceMetricsOverride",
            width=size[0], height=size[1], deviceScaleFactor=1, mobile=False,
        )

    def tell_browser(self, method, **params):
        return self.exchange({"method": method, "params": params})

    def send(self, method, **params):
        return self.exchange({"method": method, "params": params, **self.session})

    def exchange(self, request):
        self.last_id += 1
        self.process.stdin.write(json.dumps({"id": self.last_id, **request}).encode() + b"\0")
        self.process.stdin.flush()
        while True:
            message = self.next_message()
            if message.get("method") == "Runtime.exceptionThrown":
                self.errors.append(message["params"])
            elif message.get("id") == self.last_id:
                assert "error" not in message, message
                return message["result"]

    def next_message(self):
        while b"\0" not in self.unread:
            assert select.select([self.process.stdout], [], [], PATIENCE)[0], "Chromium is silent"
            more = self.process.stdout.read1()
            assert more, "Chromium has gone"
            self.unread += more
        message, self.unread = self.unread.split(b"\0", 1)
        return json.loads(message)

    def run(self, script):
        reply = self.send(
            "Runtime.evaluate", expression=script, awaitPromise=True, returnByValue=True
        )
        assert "exceptionDetails" not in reply, reply
        return reply["result"].get("value")

    def wait_for(self, condition):
        eventually(lambda: self.run(condition), f"never true: {condition}")

    def reload(self):
        self.run("window.isStale = true")
        self.send("Page.reload")
        self.wait_for("!window.isStale && document.querySelector('#cutters') !== null")

    def texts(self, selector):
        return self.run(f"[...document.querySelectorAll({selector!r})].map(it => it.textContent)")

    def boxes(self, selector):
        return self.run(f"""[...document.querySelectorAll({selector!r})]
            .map(it => it.getBoundingClientRect().toJSON())""")

    def picture(self):
        """The window, once its style sheets' animations have ended."""
        self.wait_for("document.getAnimations().length === 0")
        shot = self.send("Page.captureScreenshot", optimizeForSpeed=True)
        return Picture(base64.b64decode(shot["data"]))

    def click(self, label):
        """Clicks the button whose name has these words, once there is one."""
        button = f"""[...document.querySelectorAll('button:enabled')]
            .find(it => (it.ariaLabel ?? it.textContent).includes({label!r}))"""
        self.wait_for(f"{button} !== undefined")
        self.run(f"{button}.click()")

    def held(self):
        """The place of the cutter in hand, as x, y and the turn."""
        words = self.run("document.querySelector('#cutters').ariaLabel").split()
        return tuple(int(word.strip(",°")) for word in words if word[0].isdigit())

    def box_at(self, place):
        """An empty box at a place on the slab."""
        [slab] = self.boxes("#slab")
        x, y = ((cells + 8) * slab["width"] / 256 for cells in place)
        left, top = slab["left"] + x, slab["top"] + y
        return {"left": left, "right": left, "top": top, "bottom": top}

    def mouse(self, kind, place, **details):
        box = self.box_at(place)
        self.send("Input.dispatchMouseEvent", type=kind, x=box["left"], y=box["top"], **details)

    def drag(self, start, end, count=1):
        """`count` is 2 for the second click of a double click."""
        self.mouse("mousePressed", start, button="left", buttons=1, clickCount=count)
        if end != start:
            self.mouse("mouseMoved", end, button="left", buttons=1)
        self.mouse("mouseReleased", end, button="left", clickCount=count)

    def lay(self, shape, place, turn=0):
        """Picks a card, and turns and slides its cutter to lie exactly so."""
        self.click(f" {shape}")
        *start, old_turn = self.held()
        self.mouse("mouseWheel", start, deltaX=0, deltaY=(turn - old_turn) * 100 / 6)
        eventually(lambda: self.held()[2] == turn, "the cutter didn't turn")
        self.drag(start, place)
        assert self.held() == (*place, turn)
