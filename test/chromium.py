"""Drives the built page in Chromium, for the few things that a page test can't see."""
import contextlib
import fcntl
import functools
import http.server
import json
import os
import shutil
import signal
import subprocess
import tempfile
import threading
import time

MOST_SECONDS = 300


class Files(http.server.SimpleHTTPRequestHandler):
    def log_message(self, *_):
        pass


class Tab:
    def __init__(self, origin, commands, replies):
        self.origin, self.commands, self.replies = origin, commands, replies
        self.unread, self.last_id, self.session = b"", 0, {}
        target = self.call("Target.createTarget", url="about:blank")
        self.session = self.call("Target.attachToTarget", flatten=True, **target)

    def call(self, method, **params):
        self.last_id += 1
        command = {"id": self.last_id, "method": method, "params": params, **self.session}
        self.commands.write(json.dumps(command).encode() + b"\0")
        while True:
            while b"\0" not in self.unread:
                more = self.replies.read(1 << 16)
                assert more, "Chromium has quit"
                self.unread += more
            text, self.unread = self.unread.split(b"\0", 1)
            reply = json.loads(text)
            if reply.get("id") == self.last_id:
                if "error" in reply:
                    raise RuntimeError(f"{method}: {reply['error']}")
                return reply["result"]

    def ask(self, script):
        reply = self.call("Runtime.evaluate", expression=script, returnByValue=True, awaitPromise=True)
        if "exceptionDetails" in reply:
            raise RuntimeError(f"{script}: {reply['result'].get('description')}")
        return reply["result"].get("value")

    def expect(self, script, expected=True):
        """Waits for the script to give that answer. It may fail meanwhile, as a page loads."""
        deadline = time.monotonic() + 20
        while True:
            try:
                found = self.ask(script)
            except RuntimeError as error:
                found = error
            if found == expected:
                return
            assert time.monotonic() < deadline, f"{script} is {found!r}, and not {expected!r}"
            time.sleep(0.02)

    def expect_text(self, selector, text):
        self.expect(f"document.querySelector({json.dumps(selector)}).textContent.trim()", text)

    def resize(self, width, height, is_phone=False):
        self.call(
            "Emulation.setDeviceMetricsOverride",
            width=width, height=height, deviceScaleFactor=1, mobile=is_phone,
        )
        self.call("Emulation.setTouchEmulationEnabled", enabled=is_phone, maxTouchPoints=5)

    def open(self, query):
        """Loads the page, as the address bar would."""
        before = self.ask("performance.timeOrigin")
        self.call("Page.navigate", url=f"{self.origin}/{query}", transitionType="typed")
        self.expect(f"performance.timeOrigin != {before} && !!document.querySelector('.tally')")
        self.expect("document.readyState", "complete")

    def press(self, name):
        """Clicks the button or link whose name starts like that, as soon as there is one."""
        self.expect(f"""{{
            const control = [...document.querySelectorAll("button, a")].find(it =>
                it.checkVisibility() && (it.ariaLabel ?? it.textContent).startsWith({json.dumps(name)}))
            control?.click()
            !!control
        }}""")


@contextlib.contextmanager
def open_tab():
    """A tab in a browser that has kept nothing."""
    names = [os.environ.get("CHROME_PATH"), os.environ.get("CHROME"), "chromium", "google-chrome"]
    program = next(filter(shutil.which, filter(None, names)), None)
    assert program, "Chromium isn't on PATH or in CHROME_PATH"
    signal.signal(signal.SIGALRM, lambda *_: exit("Chromium took too long"))
    signal.alarm(MOST_SECONDS)

    files = functools.partial(Files, directory=os.environ["SITE"])
    server = http.server.ThreadingHTTPServer(("127.0.0.1", 0), files)
    (its_input, commands), (replies, its_output) = os.pipe(), os.pipe()

    # Chromium reads commands from descriptor 3, and replies on 4.
    def connect():
        ends = [fcntl.fcntl(end, fcntl.F_DUPFD_CLOEXEC, 5) for end in (its_input, its_output)]
        os.dup2(ends[0], 3)
        os.dup2(ends[1], 4)

    with tempfile.TemporaryDirectory(ignore_cleanup_errors=True) as profile, server:
        browser = subprocess.Popen(
            [program, "--headless", "--no-sandbox", "--remote-debugging-pipe",
             "--disable-background-networking", f"--user-data-dir={profile}"],
            preexec_fn=connect, close_fds=False, start_new_session=True, stderr=subprocess.DEVNULL,
        )
        os.close(its_input)
        os.close(its_output)
        threading.Thread(target=server.serve_forever, daemon=True).start()
        try:
            with open(commands, "wb", 0) as writer, open(replies, "rb", 0) as reader:
                yield Tab(f"http://127.0.0.1:{server.server_port}", writer, reader)
        finally:
            os.killpg(browser.pid, signal.SIGKILL)
            browser.wait()
            server.shutdown()
