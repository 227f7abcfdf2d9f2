"""Drives a real Chromium through its debugging pipe. Whatever a hand does is in player.py."""
import fcntl
import functools
import http.server
import json
import os
import signal
import subprocess
import threading


class QuietHandler(http.server.SimpleHTTPRequestHandler):
    def log_message(self, *_):
        pass


def serve(folder):
    """Returns the address, which lasts until the script ends."""
    handler = functools.partial(QuietHandler, directory=folder)
    server = http.server.ThreadingHTTPServer(("127.0.0.1", 0), handler)
    threading.Thread(target=server.serve_forever, daemon=True).start()
    return f"http://127.0.0.1:{server.server_port}"


class Browser:
    def __init__(self, profile):
        self.profile = profile
        self.start()

    def start(self):
        (their_input, self.commands), (self.replies, their_output) = os.pipe(), os.pipe()

        # Chromium expects the pipes as files 3 and 4.
        def place_pipes():
            ends = [fcntl.fcntl(end, fcntl.F_DUPFD, 100) for end in (their_input, their_output)]
            os.dup2(ends[0], 3)
            os.dup2(ends[1], 4)

        self.process = subprocess.Popen(
            [os.environ.get("CHROME_PATH", "chromium"), "--headless", "--no-sandbox",
             "--disable-background-networking", "--remote-debugging-pipe", "--window-size=1280,900",
             f"--user-data-dir={self.profile}", "about:blank"],
            preexec_fn=place_pipes, close_fds=False, start_new_session=True,
            stdout=subprocess.DEVNULL, stderr=subprocess.DEVNULL)
        os.close(their_input)
        os.close(their_output)
        self.last_id, self.unread = 0, b""

    def kill(self):
        os.killpg(self.process.pid, signal.SIGKILL)
        self.process.wait()

    def send(self, method, params, **envelope):
        self.last_id += 1
        command = dict(envelope, id=self.last_id, method=method, params=params)
        os.write(self.commands, json.dumps(command).encode() + b"\0")

    def call(self, method, params, **envelope):
        self.send(method, params, **envelope)
        while True:
            while b"\0" not in self.unread:
                received = os.read(self.replies, 65536)
                assert received, "Chromium has gone"
                self.unread += received
            message, self.unread = self.unread.split(b"\0", 1)
            reply = json.loads(message)
            if reply.get("id") == self.last_id:
                return reply["result"]


class Tab:
    """`prelude` is JavaScript that runs before the page's own."""

    def __init__(self, browser, address, prelude="", has_own_window=True):
        self.browser = browser
        target = browser.call("Target.createTarget", dict(url="", newWindow=has_own_window))
        self.session = browser.call("Target.attachToTarget", dict(target, flatten=True))
        self.call("Page.enable")
        self.call("Page.addScriptToEvaluateOnNewDocument", source=prelude)
        self.call("Page.navigate", url=address)

    def call(self, method, **params):
        return self.browser.call(method, params, **self.session)

    def evaluate(self, code):
        return self.call("Runtime.evaluate", expression=code, returnByValue=True)["result"].get("value")

    def text(self, selector):
        return self.evaluate(f"document.querySelector('{selector}').textContent")
