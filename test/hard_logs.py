#!/usr/bin/env python3
"""No log may hold up the built page, or leave it with no way back.

Long queries of every kind are timed. Then the page is made to throw or freeze on a log, which a page
test can't do, since any panic fails one. To run one part, name it.
"""
import csv, itertools, random, string, sys, threading

sys.dont_write_bytecode = True
from browser import LEEWAY, QuietHandler, built_page

LOAD_SECONDS, QUERY_BYTES = 2, 150_000
FIRST_MONTH = "581 220 25 345 20"
NOUNS = ["error", "file", "line", "module", "package", "app", "key", "log"]


def write_log(folder, visitors, queries, opens=False):
    """Each visitor makes the searches in turn."""
    with open(f"{folder}/pages.csv", "w") as file:
        file.write(f"page,title,text\n/err,Errors,{' '.join(f'{it} {it}s' for it in NOUNS)}\n")
    with open(f"{folder}/log.csv", "w", newline="") as file:
        out = csv.writer(file)
        out.writerow(["visitor", "time", "event", "query", "results", "page"])
        for visitor in visitors:
            for i, query in enumerate(queries):
                out.writerow([visitor, f"2027-01-04T09:00:{i}0Z", "search", query, "", ""])
            if opens:
                out.writerow([visitor, "2027-01-04T09:01:00Z", "click", "", "", "/err"])


def load(tab, folder):
    tab.click("button", "Load my log")
    tab.load(folder)


def figures(tab):
    return tab.run("[...document.querySelectorAll('.figure b')].map(it => it.textContent).join(' ')")


def expect(what, found, wanted):
    if found != wanted:
        sys.exit(f"{what}: {found!r}, and not {wanted!r}.")


def forget(tab):
    tab.click("button", "Forget my log")
    tab.wait_until("!document.querySelector('#rows-used, .alert')")
    expect("Once the log is forgotten", figures(tab), FIRST_MONTH)


def long_queries(tab, _, folder):
    rng = random.Random(1)
    letters = lambda size: "".join(rng.choices(string.ascii_lowercase, k=size))
    pieces = {
        "a stack trace": lambda: "Error: file package/module{0}.py line {0} in module ".format(rng.randrange(10**5)),
        "words of the docs": lambda: rng.choice(NOUNS) + rng.choice([" ", "s "]),
        "unknown words": lambda: letters(rng.randint(3, 9)) + " ",
        "numbers": lambda: str(rng.randrange(10**6)) + rng.choice(" .'"),
        "one word": lambda: letters(10),
    }
    visits = {
        "given up on": (1, False, "0 0 0 3 0"),
        "reworded and given up on": (2, False, "0 0 0 3 0"),
        "that found a page": (1, True, "3 0 0 0 0"),
        "reworded to find a page": (2, True, "0 3 0 0 0"),
    }

    def query(piece):
        text = ""
        while len(text) < QUERY_BYTES:
            text += piece()
        return text

    for (kind, piece), (visit, (count, opens, outcomes)) in itertools.product(pieces.items(), visits.items()):
        write_log(folder, ["ann", "bob", "cy"], [query(piece) for _ in range(count)], opens)
        before = tab.seconds_worked()
        load(tab, folder)
        tab.wait_for("#rows-used, .alert")
        seconds = tab.seconds_worked() - before
        print(f"{seconds:6.2f} s  {kind}, {visit}", flush=True)
        if seconds > LOAD_SECONDS * LEEWAY:
            sys.exit("That's too slow.")
        expect("The outcomes", figures(tab), outcomes)
        forget(tab)


has_frozen = threading.Event()


class Handler(QuietHandler):
    def do_POST(self):
        self.send_error(404)
        has_frozen.set()


def poison(tab, fault):
    """From the next visit on, the fault strikes wherever the page files something under "poison"."""
    source = f"""for (const [type, name] of [[Map, "set"], [Set, "add"]]) {{
        const usual = type.prototype[name]
        type.prototype[name] = function (key, value) {{
            if (key === "poison") {{ {fault} }}
            return usual.call(this, key, value)
        }}
    }}"""
    return tab.send("Page.addScriptToEvaluateOnNewDocument", source=source)


def expect_way_back(tab, when):
    tab.wait_until("!!document.querySelector('#rows-used, .alert') || document.body.innerText.includes('went wrong.')")
    expect(f"{when}, the figures", figures(tab), FIRST_MONTH)
    alerts = tab.run("[...document.querySelectorAll('.alert')].map(it => it.textContent).join()")
    can_forget = tab.run("document.body.innerText.includes('Forget my log')")
    expect(f"{when}, says so and offers to forget it", ("couldn't be" in alerts, can_forget), (True, True))


def panics(tab, _, folder):
    # A visitor's name is first met in reading the files, and a word in working out the attempts.
    # The other visitors are there because a small map isn't one of the browser's.
    for visitor, query in [("ann", "poison"), ("poison", "cron")]:
        write_log(folder, [visitor, *range(20)], [query])
        load(tab, folder)
        tab.wait_for("#rows-used")
        script = poison(tab, "throw new RangeError('poisoned')")
        for _ in range(2):
            tab.navigate("Page.reload")
            expect_way_back(tab, f"After a panic on {visitor}'s {query}")
        forget(tab)
        tab.send("Page.removeScriptToEvaluateOnNewDocument", **script)
        tab.navigate("Page.reload")
        tab.wait_for(".masthead")


def no_storage(tab, _, folder):
    write_log(folder, ["ann"], ["cron"])
    load(tab, folder)
    tab.wait_for("#rows-used")
    source = "IDBFactory.prototype.open = () => { throw new DOMException('refused', 'SecurityError') }"
    script = tab.send("Page.addScriptToEvaluateOnNewDocument", source=source)
    tab.navigate("Page.reload")
    tab.wait_for(".alert")
    tab.click("button", "Forget my log")
    tab.wait_until("document.querySelector('.alert')?.textContent.includes('erase')")
    tab.send("Page.removeScriptToEvaluateOnNewDocument", **script)
    tab.navigate("Page.reload")
    tab.wait_for("#rows-used")
    forget(tab)


def freezes(tab, address, folder):
    def reopen():
        tab.open()
        poison(tab, "const it = new XMLHttpRequest(); it.open('POST', '/', false); it.send(); for (;;);")
        tab.navigate("Page.navigate", url=address)
        tab.wait_for(".masthead")

    write_log(folder, ["ann"], ["poison"])
    reopen()
    load(tab, folder)
    expect("The page has frozen", has_frozen.wait(100), True)
    for _ in range(2):
        reopen()
        expect_way_back(tab, "After a freeze")
    forget(tab)


if __name__ == "__main__":
    with built_page(Handler) as page:
        for part in [long_queries, panics, no_storage, freezes]:
            if part.__name__ in sys.argv[1:] or len(sys.argv) == 1:
                part(*page)
