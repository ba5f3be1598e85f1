"""Serves the built page, and drives it in Chromium, for the scripts beside this file.

Times are those of the page's own thread, so other work on the machine doesn't count. The gate may
run on a slow machine, so a step fails only at three times its limit. Set LEEWAY=1 for the limits
themselves. To stand in for a phone, set SLOWDOWN=4, which goes by the clock.
"""
import contextlib, functools, http.server, json, os, select, shutil, subprocess, sys, tempfile
import threading, time

LEEWAY = float(os.environ.get("LEEWAY", "3"))
SLOWDOWN = int(os.environ.get("SLOWDOWN", "1"))


class Tab:
    """A tab in Chromium, driven through its debugging pipe."""

    def __init__(self, chromium, folder):
        (theirs_in, self.out), (ours_in, theirs_out) = os.pipe(), os.pipe()
        command = f'exec "$@" 3<&{theirs_in} 4>&{theirs_out}'
        flags = ["--headless", "--no-sandbox", "--remote-debugging-pipe", "--window-size=1300,900"]
        self.process = subprocess.Popen(
            ["bash", "-c", command, "bash", chromium, *flags, f"--user-data-dir={folder}/profile"],
            pass_fds=[theirs_in, theirs_out], stderr=subprocess.DEVNULL)
        os.close(theirs_in), os.close(theirs_out)
        self.replies, self.unread, self.count, self.session = ours_in, b"", 0, {}
        self.loads, self.target = 0, None
        self.open()

    def open(self):
        """It takes the place of the tab that was open, even one that's frozen."""
        self.session, before = {}, self.target
        self.target = self.send("Target.createTarget", url="about:blank")
        if before:
            self.send("Target.closeTarget", **before)
        self.session = self.send("Target.attachToTarget", flatten=True, **self.target)
        self.run("document.readyState")
        self.send("Page.enable")
        self.send("Performance.enable", timeDomain="timeTicks" if SLOWDOWN > 1 else "threadTicks")
        self.send("Emulation.setCPUThrottlingRate", rate=SLOWDOWN)

    def send(self, method, **params):
        self.count += 1
        message = {"id": self.count, "method": method, "params": params, **self.session}
        os.write(self.out, json.dumps(message).encode() + b"\0")
        while True:
            while b"\0" not in self.unread:
                if not select.select([self.replies], [], [], 100)[0]:
                    sys.exit("The page is frozen.")
                self.unread += os.read(self.replies, 1 << 20) or sys.exit("Chromium has gone.")
            message, self.unread = self.unread.split(b"\0", 1)
            message = json.loads(message)
            self.loads += message.get("method") == "Page.loadEventFired"
            if message.get("id") == self.count:
                return message["result"] if "result" in message else sys.exit(f"{method}: {message}")

    def navigate(self, method, **params):
        """A script that's sent while the page is being replaced would fail, so this waits."""
        before, deadline = self.loads, time.monotonic() + 100
        self.send(method, **params)
        while self.loads == before and time.monotonic() < deadline:
            time.sleep(0.05)
            session, self.session = self.session, {}
            self.send("Browser.getVersion")
            self.session = session

    def run(self, script):
        reply = self.send("Runtime.evaluate", expression=script, awaitPromise=True, returnByValue=True)
        return reply["result"].get("value") if "exceptionDetails" not in reply else sys.exit(f"{reply}")

    def wait_until(self, script):
        deadline = time.monotonic() + 100
        while not self.run(script):
            if time.monotonic() > deadline:
                sys.exit(f"This never came true: {script}")
            time.sleep(0.05)

    def wait_for(self, selector):
        self.wait_until(f"!!document.querySelector({json.dumps(selector)})")

    def click(self, selector, text=""):
        self.run(f"""[...document.querySelectorAll({json.dumps(selector)})]
            .find(it => it.textContent.includes({json.dumps(text)})).click()""")

    def set_value(self, selector, value):
        self.run(f"""{{ const field = document.querySelector({json.dumps(selector)})
            field.value = {json.dumps(value)}
            for (const name of ["input", "change"]) field.dispatchEvent(new Event(name, {{ bubbles: true }})) }}""")

    def type_keys(self, selector, digits):
        self.run(f"document.querySelector({json.dumps(selector)}).focus()")
        for key in digits:
            self.send("Input.dispatchKeyEvent", type="keyDown", key=key, text=key)
            self.send("Input.dispatchKeyEvent", type="keyUp", key=key)

    def choose(self, selector, path):
        field = self.send("Runtime.evaluate", expression=f"document.querySelector({json.dumps(selector)})")
        self.send("DOM.setFileInputFiles", files=[path], objectId=field["result"]["objectId"])

    def load(self, folder):
        """The dialog is already open."""
        self.choose("#log-file input", f"{folder}/log.csv")
        self.choose("#pages-file input", f"{folder}/pages.csv")
        self.wait_for(".load-log .primary:enabled")
        self.click(".load-log .primary")

    def seconds_worked(self):
        """It first waits for the page to be drawn."""
        self.run("new Promise(done => requestAnimationFrame(() => requestAnimationFrame(done)))")
        metrics = self.send("Performance.getMetrics")["metrics"]
        return next(it["value"] for it in metrics if it["name"] == "TaskDuration")

    def close(self):
        self.session = {}
        self.send("Browser.close")
        self.process.wait()


class QuietHandler(http.server.SimpleHTTPRequestHandler):
    def log_message(self, *_):
        pass


@contextlib.contextmanager
def built_page(handler=QuietHandler):
    """Gives a tab that shows the built page, the page's address, and a folder for files."""
    names = [os.environ.get("CHROME_PATH", "chromium"), "chromium-browser", "google-chrome"]
    chromium = next(filter(None, map(shutil.which, names)), None)
    if not chromium:
        with open(os.environ["SKIP_FILE"], "w") as file:
            file.write("There's no Chromium.")
        sys.exit()

    handler = functools.partial(handler, directory=os.environ["SITE"])
    server = http.server.ThreadingHTTPServer(("127.0.0.1", 0), handler)
    threading.Thread(target=server.serve_forever, daemon=True).start()
    address = f"http://127.0.0.1:{server.server_port}/"
    with tempfile.TemporaryDirectory(ignore_cleanup_errors=True) as folder:
        tab = Tab(chromium, folder)
        try:
            tab.navigate("Page.navigate", url=address)
            tab.wait_for(".masthead")
            yield tab, address, folder
        finally:
            tab.close()
