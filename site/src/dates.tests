// A range of dates, on the page.
import test_tabs { BrowserTab, css, open_blank_tab, open_tab, wait }
import ./page_helpers { figures, findings, load, open_loaded, open_with, small_log }
import ./loading/csv_helpers { header, rewording, searching_as }

with test_tabs

const two_pages = """
  page,title,text,versions
  /undo,Reverting,Revert a release,
  /keys,Keys,"Create, rotate and revoke",
  """

fn three_days() -> Text {
  header
    + rewording("ann")
    + rewording("bob")
    + rewording("cy").replace("01-04", "01-05")
    + searching_as(["dee", "eve", "fay"], ["terraform"], version: "2.9", day: 6)
    + searching_as(["ann"], ["keys"], opens: "/keys", day: 6)
}

fn open_link(link: Str, more: Str = "") -> BrowserTab {
  tab = open_loaded(three_days() + more, pages: two_pages)
  tab.visit(safe_href(link) else panic("it's a link"))
  wait(1s)
  tab
}

fn lede(tab: BrowserTab) -> Text { tab.texts(css(".lede")).join("") }

fn headings(tab: BrowserTab) -> List<Text> { tab.texts(css("#flow h2, .findings h2")) }

const synonym = "rollback → revert Leads to Reverting. 3 visitors"

test "a range that covers the log is the same as none" {
  tab = open_link(each("/", "/?from=2027-01-04&to=2027-01-06", "/?from=0000-01-01&to=9999-12-31"))
  expect lede(tab) == "10 searches, 0 of them half-typed, joined into 7 attempts by 6 visitors."
  expect figures(tab) == ["1", "3", "0", "3", "0"]
  expect findings(tab) == [synonym, "terraform 3 visitors"]
}

test "up to a day, later searches count nowhere" {
  tab = open_link("/?to=2027-01-05")
  expect lede(tab) == "6 searches, 0 of them half-typed, joined into 3 attempts by 3 visitors."
  expect figures(tab) == ["0", "3", "0", "0", "0"]
  expect findings(tab) == [synonym]
  expect tab.texts(css(".versions button"))
    == ["All versions 0% fail", "2.9 no attempts", "2.10 0% fail"]
  expect tab.texts(css(".stop")) == ["rollback 3", "revert 3", "Reverting 3"]
  expect tab.texts(css("tbody td:nth-child(5)")) == ["cy", "ann", "bob"]
  expect tab.texts(css("#flow h2")) == ["3 attempts up to 2027-01-05 that went wrong at first"]
  tab.type("Find a phrase", "r")
  expect tab.texts(css("[role=option]")) == ["revert 3", "rollback 3"]
}

test "one day has too few for the synonym, and the log's own dates and rows are as they were" {
  tab = open_link("/?from=2027-01-04&to=2027-01-04")
  expect lede(tab) == "4 searches, 0 of them half-typed, joined into 2 attempts by 2 visitors."
  expect findings(tab).is_empty()
  expect tab.texts(css("#synonyms footer"))
    == ["Held back: 1 change made by fewer than 3 visitors."]
  expect tab.texts(css("#rows-used")) == ["14 rows were used, and 0 left out."]
  expect tab.texts(css(".masthead .eyebrow")) == ["log.csv · 2027-01-04 to 2027-01-06"]
  expect tab.texts(css("#synonyms h2")) == ["Synonyms to add on 2027-01-04"]
}

test "the headings name the range, after the version" {
  tab = open_link("/?version=2.10&from=2027-01-05&to=2027-01-06")
  expect headings(tab) == [
    "1 attempt on 2.10 from 2027-01-05 to 2027-01-06 that went wrong at first",
    "Synonyms to add on 2.10 from 2027-01-05 to 2027-01-06",
    "Pages buried too low on 2.10 from 2027-01-05 to 2027-01-06",
    "Subjects with no page on 2.10 from 2027-01-05 to 2027-01-06",
  ]
}

test "an unreadable date in a link is blank" {
  set_time_limit(120s)
  from = each("2027-02-30", "", "soon", "2027-1-6", "2027-01-06T00:00:00Z", "12027-01-06", "%FF")
  tab = open_link("/?from={from}&to=2027-01-05")
  expect lede(tab).starts_with("6 searches,")
}

test "a phrase that found its page on other days isn't a missing subject" {
  deploys = searching_as(["g", "h", "i"], ["deploy"], day: 4)
    + searching_as(["j", "k", "l"], ["deploy"], opens: "/undo", day: 6)
  (range, outcomes, listed) = each(
    ("to=2027-01-04", "0 0 0 3 0", ""),
    ("from=2027-01-06", "3 0 0 0 0", "terraform 3 visitors"),
  )
  tab = open_link("/?phrase=deploy&{range}", more: deploys)
  expect figures(tab).join(" ") == outcomes
  expect findings(tab).join("") == listed
}

test "what a phrase returns, and what's straying, go by the whole log" {
  crowd = List.filled_by(28, i => "visitor {i}")
  later = each(
    searching_as(["gus"], ["rollback"], opens: "/undo", day: 6),
    searching_as(crowd, ["rollback"], day: 6),
  )
  tab = open_link("/?to=2027-01-05", more: later)
  expect figures(tab) == ["0", "3", "0", "0", "0"]
  expect findings(tab).is_empty()
}

test "a page is buried only on the days that three dug it up" {
  results = "/a /b /c /keys"
  dug = searching_as(["g", "h", "i"], ["rotate"], opens: "/keys", results: results, day: 4)
    + searching_as(["j"], ["rotate"], opens: "/keys", results: results, day: 5)
  (range, listed) =
    each(("to=2027-01-04", "Keys Result 4 for rotate. 1 2 3 4 3 visitors"), ("from=2027-01-05", ""))
  tab = open_link("/?{range}", more: dug)
  expect tab.texts(css("#buried .finding")).join("") == listed
}

test "only the range's synonyms are copied" {
  undos = (rewording("g") + rewording("h") + rewording("i"))
    .replace("01-04", "01-06")
    .replace("rollback", "undo")
  tab = open_link("/?from=2027-01-06", more: undos)
  tab.click("Copy as synonyms.txt")
  expect tab.copied() == "undo => undo, revert\n"
}

test "the made-up month's own first and last days give every figure and list as it was" {
  set_time_limit(120s)
  shown = css(".lede, .outcome, .versions, .stop, .findings ol, .findings footer, tbody")
  expect open_tab("/?from=2026-11-02&to=2026-11-29").texts(shown) == open_tab("/").texts(shown)
}

test "the first made-up month splits in two, and its example is still whole" {
  set_time_limit(120s)
  (link, start, end) = each(
    ("/?to=2026-11-15", "1,614 searches,", "by 369 visitors."),
    ("/?from=2026-11-16", "1,636 searches,", "by 403 visitors."),
  )
  tab = open_tab(link)
  expect lede(tab).starts_with(start) and lede(tab).ends_with(end)
  tab.click("Load my log")
  tab.click("Download an example")
  expect tab.downloads()[0].text().lines().count(line => line.contains(",search,")) == 3250
}

fn pick(tab: BrowserTab, field: Str, date: Str) {
  tab.type(field, date)
  tab.click(css("h1"))
}

fn fields(tab: BrowserTab) -> List<Text> { [tab.value("From"), tab.value("To")] }

test "a date is kept by a finding and a reload, and Back undoes each in turn" {
  tab = open_link("/")
  expect tab.has_text(css(".dates"), "Whole days in UTC, both included.")
  pick(tab, "From", "2027-01-06")
  expect lede(tab) == "4 searches, 0 of them half-typed, joined into 4 attempts by 4 visitors."
  expect figures(tab) == ["1", "0", "0", "3", "0"]
  expect tab.texts(css(".versions small")) == ["75% fail", "100% fail", "0% fail"]
  tab.click(css("#missing .finding"))
  for _ in 0..2 {
    expect tab.address() == "/?phrase=terraform&from=2027-01-06"
    expect tab.texts(css("#flow h2")) == ["3 attempts from 2027-01-06 that tried “terraform”"]
    expect fields(tab) == ["2027-01-06", ""]
    tab.reload()
    wait(1s)
  }

  tab.back()
  expect tab.address() == "/?from=2027-01-06" and figures(tab) == ["1", "0", "0", "3", "0"]
  tab.back()
  expect fields(tab) == ["", ""] and lede(tab).starts_with("10 searches,")
}

test "dates combine with the other picks, and each lets go of only itself" {
  tab = open_link("/")
  pick(tab, "From", "2027-01-06")
  tab.click("Version 2.10")
  expect figures(tab) == ["1", "0", "0", "0", "0"] and findings(tab).is_empty()
  tab.type("Find a phrase", "ke")
  tab.press("enter")
  tab.click("Found first time")
  pick(tab, "To", "2027-01-07")
  others = "/?phrase=keys&version=2.10&outcome=first_try"
  expect tab.address() == "{others}&from=2027-01-06&to=2027-01-07"
  pick(tab, "From", "")
  expect tab.address() == "{others}&to=2027-01-07"
  tab.click("All dates")
  expect tab.address() == others
}

fn expect_nothing(tab: BrowserTab, reason: Str) {
  expect tab.texts(css("#flow .empty p")) == [reason]
  expect lede(tab) == "0 searches, 0 of them half-typed, joined into 0 attempts by 0 visitors."
  expect figures(tab) == List.filled(5, "0")
  expect tab.texts(css(".versions small")) == List.filled(3, "no attempts")
  expect tab.count(css(".finding, .stop, .trail")) == 0
}

test "days are in UTC, and a range with nothing in it says why and can be changed" {
  set_time_limit(120s)
  _ = open_link("/", more: "gus,2027-01-07T00:30:00+01:00,search,terraform,,,2.9\n")
  tab = open_blank_tab()
  tab.set_time_zone(each("Asia/Tokyo", "America/Los_Angeles"))
  tab.visit("/")
  wait(1s)
  pick(tab, "From", "2027-01-06")
  pick(tab, "To", "2027-01-06")
  expect findings(tab) == ["terraform 4 visitors"]
  pick(tab, "To", "")
  pick(tab, "From", "2027-01-07")
  expect_nothing(tab, "No searches on these days.")
  pick(tab, "From", "2027-01-06")
  pick(tab, "To", "2027-01-04")
  expect_nothing(tab, "From is after To.")
  tab.click("All dates")
  expect fields(tab) == ["", ""] and lede(tab).starts_with("11 searches,")
}

test "a range isn't blamed when it's another pick that leaves nothing" {
  tab = open_link("/?version=2.9&to=2027-01-05")
  expect tab.texts(css("#flow .empty p")) == ["No attempt fits all of that."]
  tab.click("Show everything")
  expect tab.address() == "/" and fields(tab) == ["", ""]
}

test "a range that has only the end of an attempt doesn't say that it has no searches" {
  late = "gus,2027-01-06T23:59:55Z,search,rollback,,,2.10\n"
    + "gus,2027-01-07T00:00:05Z,search,revert,/undo,,2.10\n"
    + "gus,2027-01-07T00:00:07Z,click,,,/undo,\n"
  tab = open_link("/?from=2027-01-06&to=2027-01-06", more: late)
  expect figures(tab) == ["1", "1", "0", "3", "0"] and lede(tab).starts_with("6 searches,")
  pick(tab, "To", "")
  pick(tab, "From", "2027-01-07")
  expect_nothing(tab, "The searches on these days all belong to attempts that count on other days.")
}

test "loading and forgetting a log both clear the dates" {
  tab = open_link("/?from=2027-01-06")
  load(tab, three_days(), pages: two_pages)
  expect fields(tab) == ["", ""] and lede(tab).starts_with("10 searches,")
  pick(tab, "To", "2027-01-05")
  tab.click("Forget my log")
  expect fields(tab) == ["", ""] and tab.address() == "/"
}

test "picking dates changes neither the log nor the saved visits, nor another tab" {
  tab = open_with(small_log())
  load(tab, three_days(), pages: two_pages)
  other = open_tab("/")
  wait(1s)
  kept = (tab.stored(:local, "own-searches"), tab.stored_file("own-log"))
  expect kept.0 is not none and kept.1 is not none
  pick(tab, "From", "2027-01-06")
  expect lede(tab).starts_with("4 searches,") and lede(other).starts_with("10 searches,")
  pick(tab, "To", "2027-01-04")
  tab.click("All dates")
  expect (tab.stored(:local, "own-searches"), tab.stored_file("own-log")) == kept
}

test "searching the docs yourself goes by the whole log, and keeps every saved visit" {
  tab = open_with(small_log(), address: "/?from=1990-01-01&to=1990-01-02")
  tab.click("Search the docs yourself")
  tab.type("Search the docs", "cron")
  wait(10s)
  tab.type("Search the docs", "schedule")
  tab.click("Open Scheduled jobs")
  expect tab.texts(css(".tally")) == ["cron → schedule is a synonym to add, from 4 visitors."]
  tab.click("Leave the site")
  expect lede(tab).starts_with("0 searches,")
  tab.click("All dates")

  // The small log has 21, and each of the 12 keys made one.
  expect lede(tab).starts_with("33 searches,")
}

test "the dates fit a phone" {
  set_time_limit(120s)
  tab = open_link("/?from=2027-01-04&to=2027-01-06")
  tab.resize(each(320, 360), 740)
  for part in ["html", "#flow", ".dates"] { expect not tab.overflows_horizontally(css(part)) }
}
