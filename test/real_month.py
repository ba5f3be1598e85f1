#!/usr/bin/env python3
"""Loads a real month into the built page, in Chromium, and times that and each kind of click."""
import csv, datetime, itertools, random, string, sys

sys.dont_write_bytecode = True
from browser import LEEWAY, built_page

LOAD_SECONDS, CLICK_SECONDS = 10, 1


def write_month(folder):
    """50,000 rows, over 5,000 phrases, 500 pages and 12 versions, with hundreds of findings."""
    rng = random.Random(1)
    words = ["".join(rng.choices(string.ascii_lowercase, k=rng.randint(3, 11))) for _ in range(13000)]
    in_docs, unknown = words[:10000], words[10000:]
    versions = [f"2.{minor}" for minor in range(12)]
    pages = [(f"/docs/guides/{rng.choice(words)}/{n}", rng.sample(in_docs, 400)) for n in range(500)]
    with open(f"{folder}/pages.csv", "w", newline="") as file:
        out = csv.writer(file)
        out.writerow(["page", "title", "text", "versions"])
        for address, text in pages:
            having = rng.sample(versions, 6) if rng.random() < 0.2 else []
            out.writerow([address, " ".join(text[:3]).title(), " ".join(text), " ".join(having)])

    def results(page, place):
        found = [address for address, _ in rng.sample(pages, 10) if address != page]
        return " ".join(found if place is None else found[:place] + [page] + found[place:])

    # Each need is the phrases that its visitors try in turn, with their results, and its page.
    needs = []
    for _ in range(3300):
        page, text = rng.choice(pages)
        known = lambda: " ".join(rng.sample(text, rng.randint(1, 3)))
        wrong = lambda: " ".join([rng.choice(unknown)] + rng.sample(in_docs, rng.randint(0, 2)))
        needs.append(rng.choice([
            lambda: ([(known(), results(page, 0))], page),
            lambda: ([(known(), results(page, rng.randint(3, 9)))], page),
            lambda: ([(wrong(), results(page, None)), (known(), results(page, 1))], page),
            lambda: ([(wrong(), ""), (wrong(), results(page, None))], None),
        ])())

    rows, start = [], datetime.datetime(2027, 1, 1)
    weights = list(itertools.accumulate(1 / (rank + 20) ** 0.7 for rank in range(len(needs))))
    while len(rows) < 50000:
        visitor, version = f"visitor-{rng.randrange(12000):x}", rng.choice(versions)
        now = start + datetime.timedelta(seconds=rng.randrange(30 * 86400))
        tries, page = rng.choices(needs, cum_weights=weights)[0]
        events = []
        for phrase, found in tries:
            if rng.random() < 0.2:
                events.append((1, "search", phrase[:3], found, "", version))
            if rng.random() < 0.05:
                phrase, found = phrase[:2] + phrase[3:], ""
            events.append((8, "search", phrase, found, "", version))
        if page and rng.random() < 0.8:
            events.append((rng.choice([4, 60, 90, 200]), "click", "", "", page, ""))
            if rng.random() < 0.4:
                events.append((0, "back", "", "", "", ""))
        for seconds, *cells in events:
            rows.append([visitor, now.isoformat() + "Z", *cells])
            now += datetime.timedelta(seconds=seconds)

    with open(f"{folder}/log.csv", "w", newline="") as file:
        out = csv.writer(file)
        out.writerow(["visitor", "time", "event", "query", "results", "page", "version"])
        out.writerows(sorted(rows, key=lambda row: row[1]))
    return len(rows)


def steps(tab, folder):
    """Each has a name, a limit and what to do."""
    def load():
        tab.load(folder)
        tab.wait_for("#rows-used")

    def click(name, selector, text=""):
        return name, CLICK_SECONDS, lambda: tab.click(selector, text)

    def date(name, field, day):
        def pick():
            tab.set_value(f".dates label:{field}-of-type input", day)
            tab.wait_until(f"document.querySelector('#synonyms h2').textContent.includes('{day}')")

        return name, CLICK_SECONDS, pick

    def reread(name, change):
        return name, CLICK_SECONDS, lambda: (change(), tab.wait_for(".working:not(:has(.spinner))"))

    return [
        click("open the dialog", "button", "Load my log"),
        ("load", LOAD_SECONDS, load),
        click("a version", ".versions button", "2.10"),
        click("all versions", ".versions button", "All"),
        date("a first day", "first", "2027-01-02"),
        date("a last day", "last", "2027-01-29"),
        date("From after To", "last", "2026-12-31"),
        click("all dates", ".dates button"),
        click("an outcome", ".outcome", "Found first time"),
        click("a page", "[aria-label='Where they ended'] .stop"),
        click("let go of the page", ".pick:last-of-type"),
        click("let go of the outcome", ".pick"),
        click("a finding", "#synonyms .finding"),
        click("let go of the phrase", ".pick"),
        click("sort the table", "th button", "Visitor"),
        click("the table's next page", "#attempts [aria-label*='Next']"),
        click("open a row", ".trail"),
        click("close the row", "dialog button", "Close"),
        ("find a phrase", CLICK_SECONDS, lambda: tab.set_value("[role=combobox]", "ab")),
        ("empty the finder", CLICK_SECONDS, lambda: tab.set_value("[role=combobox]", "")),
        click("open the rules", "button", "Rules and data"),
        reread("a pause", lambda: tab.set_value("[aria-label^='Join any']", "60")),
        reread("a return", lambda: tab.set_value("[aria-label^='A return']", "20")),
        ("more visitors", CLICK_SECONDS, lambda: tab.set_value("[aria-label^='Each']", "4")),
        reread("the usual thresholds", lambda: tab.click("button", "usual thresholds")),
        click("close the rules", "button", "Done"),
        click("every synonym", "#synonyms .rest"),
        click("every buried page", "#buried .rest"),
        click("every subject", "#missing .rest"),
        click("every phrase", ".every input"),
        click("an outcome, with all that", ".outcome", "Opened nothing"),
        click("a version, with all that", ".versions button", "2.10"),
        click("all versions, with all that", ".versions button", "All"),
        click("no outcome, with all that", ".pick"),
        date("a first day, with all that", "first", "2027-01-02"),
        click("all dates, with all that", ".dates button"),
    ]


def check_typing(tab):
    """Real keys change a date several times on the way, which a page test's typing doesn't."""
    tab.set_value(".dates input", "2027-01-05")
    tab.type_keys(".dates input", "1212")
    tab.wait_until("location.search == '?from=2027-12-12'")
    tab.run("history.back()")
    tab.wait_until("document.querySelector('.dates input').value == '2027-01-05'")

    tab.type_keys(".dates label:last-of-type input", "12")
    tab.wait_for(".dates input:invalid")
    tab.click(".dates button")
    tab.wait_for(".dates:not(:has(:invalid))")


def main():
    slow = []
    with built_page() as (tab, _, folder):
        rows = write_month(folder)
        for name, limit, step in steps(tab, folder):
            before = tab.seconds_worked()
            step()
            seconds = tab.seconds_worked() - before
            print(f"{seconds:6.2f} s  {name}", flush=True)
            if seconds > limit * LEEWAY:
                slow.append(name)

        tab.navigate("Page.reload")
        tab.wait_for("#rows-used")
        used = tab.run("document.querySelector('#rows-used').textContent")
        check_typing(tab)

    if used != f"{rows:,} rows were used, and 0 left out.":
        sys.exit(f"After a reload, the page says: {used}")
    if slow:
        sys.exit(f"Too slow: {', '.join(slow)}.")


if __name__ == "__main__":
    main()
