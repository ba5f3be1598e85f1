#!/usr/bin/env python3
"""Loads a real month into the built page, in Chromium, and times that and each kind of click.

Times are those of the page's own thread, so other work on the machine doesn't count. The gate may
run on a slow machine, so a step fails only at three times its limit. Set LEEWAY=1 for the limits
themselves. To stand in for a phone, set SLOWDOWN=4, which goes by the clock.
"""
import contextlib, csv, datetime, functools, http.server, itertools, json, os, random, select
import shutil, string, subprocess, sys, tempfile, threading, time

LOAD_SECONDS, CLICK_SECONDS = 10, 1
LEEWAY = float(os.environ.get("LEEWAY", "3"))
SLOWDOWN = int(os.environ.get("SLOWDOWN", "1"))


def write_month(folder):
    """50,000 rows, over 5,000 phrases, 500 pages and 12 versions, with hundreds of findings."""
    rng = random.Random(1)
    words = ["".join(rng.choices(string.ascii_lowercase, k=rng.randint(3, 11))) for _ in range(13000)]
    in_docs, unknown = words[:10000], words[10000:]
    versions = [f"2.{minor}" for minor in range(12)]
    pages = [(f"/docs/guides/{rng.choice(words)}/{n}", rng.sample(in_docs, 400)) for n in range(500)]
    with open(f"{folder}/pages.csv", "w", newline="") as file:
        out = csv.writer(file)
        out.writerow(["page", "title", "text", "versions"])
        for address, text in pages:
            having = rng.sample(versions, 6) if rng.random() < 0.2 else []
            out.writerow([address, " ".join(text[:3]).title(), " ".join(text), " ".join(having)])

    def results(page, place):
        found = [address for address, _ in rng.sample(pages, 10) if address != page]
        return " ".join(found if place is None else found[:place] + [page] + found[place:])

    # Each need is the phrases that its visitors try in turn, with their results, and its page.
    needs = []
    for _ in range(3300):
        page, text = rng.choice(pages)
        known = lambda: " ".join(rng.sample(text, rng.randint(1, 3)))
        wrong = lambda: " ".join([rng.choice(unknown)] + rng.sample(in_docs, rng.randint(0, 2)))
        needs.append(rng.choice([
            lambda: ([(known(), results(page, 0))], page),
            lambda: ([(known(), results(page, rng.randint(3, 9)))], page),
            lambda: ([(wrong(), results(page, None)), (known(), results(page, 1))], page),
            lambda: ([(wrong(), ""), (wrong(), results(page, None))], None),
        ])())

    rows, start = [], datetime.datetime(2027, 1, 1)
    weights = list(itertools.accumulate(1 / (rank + 20) ** 0.7 for rank in range(len(needs))))
    while len(rows) < 50000:
        visitor, version = f"visitor-{rng.randrange(12000):x}", rng.choice(versions)
        now = start + datetime.timedelta(seconds=rng.randrange(30 * 86400))
        tries, page = rng.choices(needs, cum_weights=weights)[0]
        events = []
        for phrase, found in tries:
            if rng.random() < 0.2:
                events.append((1, "search", phrase[:3], found, "", version))
            if rng.random() < 0.05:
                phrase, found = phrase[:2] + phrase[3:], ""
            events.append((8, "search", phrase, found, "", version))
        if page and rng.random() < 0.8:
            events.append((rng.choice([4, 60, 90, 200]), "click", "", "", page, ""))
            if rng.random() < 0.4:
                events.append((0, "back", "", "", "", ""))
        for seconds, *cells in events:
            rows.append([visitor, now.isoformat() + "Z", *cells])
            now += datetime.timedelta(seconds=seconds)

    with open(f"{folder}/log.csv", "w", newline="") as file:
        out = csv.writer(file)
        out.writerow(["visitor", "time", "event", "query", "results", "page", "version"])
        out.writerows(sorted(rows, key=lambda row: row[1]))
    return len(rows)


class Tab:
    """A tab in Chromium, driven through its debugging pipe."""

    def __init__(self, chromium, folder):
        (theirs_in, self.out), (ours_in, theirs_out) = os.pipe(), os.pipe()
        command = f'exec "$@" 3<&{theirs_in} 4>&{theirs_out}'
        flags = ["--headless", "--no-sandbox", "--remote-debugging-pipe", "--window-size=1300,900"]
        self.process = subprocess.Popen(
            ["bash", "-c", command, "bash", chromium, *flags, f"--user-data-dir={folder}/profile"],
            pass_fds=[theirs_in, theirs_out], stderr=subprocess.DEVNULL)
        os.close(theirs_in), os.close(theirs_out)
        self.replies, self.unread, self.count, self.session = ours_in, b"", 0, {}
        self.loads, self.target = 0, None
        self.open()

    def open(self):
        """It takes the place of the tab that was open, even one that's frozen."""
        self.session, before = {}, self.target
        self.target = self.send("Target.createTarget", url="about:blank")
        if before:
            self.send("Target.closeTarget", **before)
        self.session = self.send("Target.attachToTarget", flatten=True, **self.target)
        self.run("document.readyState")
        self.send("Page.enable")
        self.send("Performance.enable", timeDomain="timeTicks" if SLOWDOWN > 1 else "threadTicks")
        self.send("Emulation.setCPUThrottlingRate", rate=SLOWDOWN)

    def send(self, method, **params):
        self.count += 1
        message = {"id": self.count, "method": method, "params": params, **self.session}
        os.write(self.out, json.dumps(message).encode() + b"\0")
        while True:
            while b"\0" not in self.unread:
                if not select.select([self.replies], [], [], 100)[0]:
                    sys.exit("The page is frozen.")
                self.unread += os.read(self.replies, 1 << 20) or sys.exit("Chromium has gone.")
            message, self.unread = self.unread.split(b"\0", 1)
            message = json.loads(message)
            self.loads += message.get("method") == "Page.loadEventFired"
            if message.get("id") == self.count:
                return message["result"] if "result" in message else sys.exit(f"{method}: {message}")

    def navigate(self, method, **params):
        """A script that's sent while the page is being replaced would fail, so this waits."""
        before, deadline = self.loads, time.monotonic() + 100
        self.send(method, **params)
        while self.loads == before and time.monotonic() < deadline:
            time.sleep(0.05)
            session, self.session = self.session, {}
            self.send("Browser.getVersion")
            self.session = session

    def run(self, script):
        reply = self.send("Runtime.evaluate", expression=script, awaitPromise=True, returnByValue=True)
        return reply["result"].get("value") if "exceptionDetails" not in reply else sys.exit(f"{reply}")

    def wait_until(self, script):
        deadline = time.monotonic() + 100
        while not self.run(script):
            if time.monotonic() > deadline:
                sys.exit(f"This never came true: {script}")
            time.sleep(0.05)

    def wait_for(self, selector):
        self.wait_until(f"!!document.querySelector({json.dumps(selector)})")

    def click(self, selector, text=""):
        self.run(f"""[...document.querySelectorAll({json.dumps(selector)})]
            .find(it => it.textContent.includes({json.dumps(text)})).click()""")

    def set_value(self, selector, value):
        self.run(f"""{{ const field = document.querySelector({json.dumps(selector)})
            field.value = {json.dumps(value)}
            for (const name of ["input", "change"]) field.dispatchEvent(new Event(name, {{ bubbles: true }})) }}""")

    def type_keys(self, selector, digits):
        self.run(f"document.querySelector({json.dumps(selector)}).focus()")
        for key in digits:
            self.send("Input.dispatchKeyEvent", type="keyDown", key=key, text=key)
            self.send("Input.dispatchKeyEvent", type="keyUp", key=key)

    def choose(self, selector, path):
        field = self.send("Runtime.evaluate", expression=f"document.querySelector({json.dumps(selector)})")
        self.send("DOM.setFileInputFiles", files=[path], objectId=field["result"]["objectId"])

    def load(self, folder):
        """The dialog is already open."""
        self.choose("#log-file input", f"{folder}/log.csv")
        self.choose("#pages-file input", f"{folder}/pages.csv")
        self.wait_for(".load-log .primary:enabled")
        self.click(".load-log .primary")

    def seconds_worked(self):
        """It first waits for the page to be drawn."""
        self.run("new Promise(done => requestAnimationFrame(() => requestAnimationFrame(done)))")
        metrics = self.send("Performance.getMetrics")["metrics"]
        return next(it["value"] for it in metrics if it["name"] == "TaskDuration")

    def close(self):
        self.session = {}
        self.send("Browser.close")
        self.process.wait()


def steps(tab, folder):
    """Each has a name, a limit and what to do."""
    def load():
        tab.load(folder)
        tab.wait_for("#rows-used")

    def click(name, selector, text=""):
        return name, CLICK_SECONDS, lambda: tab.click(selector, text)

    def date(name, field, day):
        def pick():
            tab.set_value(f".dates label:{field}-of-type input", day)
            tab.wait_until(f"document.querySelector('#synonyms h2').textContent.includes('{day}')")

        return name, CLICK_SECONDS, pick

    def reread(name, change):
        return name, CLICK_SECONDS, lambda: (change(), tab.wait_for(".working:not(:has(.spinner))"))

    return [
        click("open the dialog", "button", "Load my log"),
        ("load", LOAD_SECONDS, load),
        click("a version", ".versions button", "2.10"),
        click("all versions", ".versions button", "All"),
        date("a first day", "first", "2027-01-02"),
        date("a last day", "last", "2027-01-29"),
        date("From after To", "last", "2026-12-31"),
        click("all dates", ".dates button"),
        click("an outcome", ".outcome", "Found first time"),
        click("a page", "[aria-label='Where they ended'] .stop"),
        click("let go of the page", ".pick:last-of-type"),
        click("let go of the outcome", ".pick"),
        click("a finding", "#synonyms .finding"),
        click("let go of the phrase", ".pick"),
        click("sort the table", "th button", "Visitor"),
        click("the table's next page", "#attempts [aria-label*='Next']"),
        click("open a row", ".trail"),
        click("close the row", "dialog button", "Close"),
        ("find a phrase", CLICK_SECONDS, lambda: tab.set_value("[role=combobox]", "ab")),
        ("empty the finder", CLICK_SECONDS, lambda: tab.set_value("[role=combobox]", "")),
        click("open the rules", "button", "Rules and data"),
        reread("a pause", lambda: tab.set_value("[aria-label^='Join any']", "60")),
        reread("a return", lambda: tab.set_value("[aria-label^='A return']", "20")),
        ("more visitors", CLICK_SECONDS, lambda: tab.set_value("[aria-label^='Each']", "4")),
        reread("the usual thresholds", lambda: tab.click("button", "usual thresholds")),
        click("close the rules", "button", "Done"),
        click("every synonym", "#synonyms .rest"),
        click("every buried page", "#buried .rest"),
        click("every subject", "#missing .rest"),
        click("every phrase", ".every input"),
        click("an outcome, with all that", ".outcome", "Opened nothing"),
        click("a version, with all that", ".versions button", "2.10"),
        click("all versions, with all that", ".versions button", "All"),
        click("no outcome, with all that", ".pick"),
        date("a first day, with all that", "first", "2027-01-02"),
        click("all dates, with all that", ".dates button"),
    ]


def check_typing(tab):
    """Real keys change a date several times on the way, which a page test's typing doesn't."""
    tab.set_value(".dates input", "2027-01-05")
    tab.type_keys(".dates input", "1212")
    tab.wait_until("location.search == '?from=2027-12-12'")
    tab.run("history.back()")
    tab.wait_until("document.querySelector('.dates input').value == '2027-01-05'")

    tab.type_keys(".dates label:last-of-type input", "12")
    tab.wait_for(".dates input:invalid")
    tab.click(".dates button")
    tab.wait_for(".dates:not(:has(:invalid))")


class QuietHandler(http.server.SimpleHTTPRequestHandler):
    def log_message(self, *_):
        pass


@contextlib.contextmanager
def built_page(handler=QuietHandler):
    """Gives a tab that shows the built page, the page's address, and a folder for files."""
    names = [os.environ.get("CHROME_PATH", "chromium"), "chromium-browser", "google-chrome"]
    chromium = next(filter(None, map(shutil.which, names)), None)
    if not chromium:
        with open(os.environ["SKIP_FILE"], "w") as file:
            file.write("There's no Chromium.")
        sys.exit()

    handler = functools.partial(handler, directory=os.environ["SITE"])
    server = http.server.ThreadingHTTPServer(("127.0.0.1", 0), handler)
    threading.Thread(target=server.serve_forever, daemon=True).start()
    address = f"http://127.0.0.1:{server.server_port}/"
    with tempfile.TemporaryDirectory(ignore_cleanup_errors=True) as folder:
        tab = Tab(chromium, folder)
        try:
            tab.navigate("Page.navigate", url=address)
            tab.wait_for(".masthead")
            yield tab, address, folder
        finally:
            tab.close()


def main():
    slow = []
    with built_page() as (tab, _, folder):
        rows = write_month(folder)
        for name, limit, step in steps(tab, folder):
            before = tab.seconds_worked()
            step()
            seconds = tab.seconds_worked() - before
            print(f"{seconds:6.2f} s  {name}", flush=True)
            if seconds > limit * LEEWAY:
                slow.append(name)

        tab.navigate("Page.reload")
        tab.wait_for("#rows-used")
        used = tab.run("document.querySelector('#rows-used').textContent")
        check_typing(tab)

    if used != f"{rows:,} rows were used, and 0 left out.":
        sys.exit(f"After a reload, the page says: {used}")
    if slow:
        sys.exit(f"Too slow: {', '.join(slow)}.")


if __name__ == "__main__":
    main()
