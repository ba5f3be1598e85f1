// Opens the page on a log, and reads back what it shows.
import json
import test_tabs { BrowserTab, css, open_blank_tab, wait }
import ./analysis/helpers { returns, search, stays, visits, wherry_doc, wherry_version }
import ./analysis/searches { Search }
import ./loading/csv_helpers { five_pages }
import ./sample/site_search { SiteClick, SiteSearch }

// It's small enough to work out every figure by hand.
pub fn small_log() -> List<Search> {
  typed_slowly = [
    search(0, "sch", visitor: 5),
    search(1, "Schedule", clicks: stays(:schedules), visitor: 5),
  ]

  visits([1, 2, 3], ["cron", "schedule"], clicks: stays(:schedules))
    + visits([4], ["Cron?"], version: :v2_8)
    + typed_slowly
    + visits([6, 7], ["timeout"], clicks: stays(:limits))
    + visits([8], ["timeout", "limits"], clicks: stays(:limits), version: :v2_8)
    + visits([9], ["timeout"], clicks: returns(:notes_3_1, 7s))
    + visits([10, 11], ["terraform", "pulumi"], version: :v3_0)
    + visits([12, 12], ["terraform"], version: :v3_0)
    + visits([13], ["enviro"])
}

// The page shows just these searches, which it takes to be the reader's own visits.
pub fn open_with(log: List<Search>, address: Str = "/") -> BrowserTab {
  tab = open_blank_tab()
  tab.store(:local, "source", `{"month":1,"has_month":false}`)
  tab.store(:local, "own-searches", json.encode(log.map(as_saved)))
  tab.visit(address)
  tab
}

fn as_saved(it: Search) -> SiteSearch {
  SiteSearch {
    visitor: it.visitor,
    at: it.at,
    version: wherry_version(it.version),
    text: it.text,
    results: it.results.map(wherry_doc),
    clicks: it.clicks.map(click => SiteClick {
      doc: wherry_doc(click.doc),
      back_after: click.back_after,
    }),
  }
}

pub fn choose_files(tab: BrowserTab, log: [u8], pages: Str = five_pages, name: Str = "log.csv") {
  tab.add_file(name, "text/csv", log)
  tab.add_file("pages.csv", "text/csv", pages)
  tab.click("Load my log")
  tab.type(css("#log-file input"), name)
  tab.type(css("#pages-file input"), "pages.csv")
}

// Loads a log as a reader does. It leaves the dialog open if the files are refused.
pub fn load(tab: BrowserTab, log: [u8], pages: Str = five_pages, name: Str = "log.csv") {
  choose_files(tab, log, pages: pages, name: name)
  tab.click("Load")
  wait(1s)
}

pub fn open_loaded(log: Str, pages: Str = five_pages) -> BrowserTab {
  tab = open_with([])
  load(tab, log, pages: pages)
  tab
}

pub fn figures(tab: BrowserTab) -> List<Text> { tab.texts(css(".figure b")) }

pub fn findings(tab: BrowserTab) -> List<Text> { tab.texts(css(".finding")) }

// The stops in one of the flow's columns.
pub fn column(tab: BrowserTab, title: Str) -> List<Text> {
  tab.texts(css("[aria-label='{title}'] .stop"))
}

pub fn endings(tab: BrowserTab) -> List<Text> { column(tab, "Where they ended") }

pub fn version_buttons(tab: BrowserTab) -> List<Text> { tab.texts(css(".versions span")) }

// The line above the heading, which says whose searches these are.
pub fn heading(tab: BrowserTab) -> Text { tab.texts(css(".masthead .eyebrow")).join("") }

pub const first_month = "Wherry docs · 28 days of made-up searches"

// The page shows `three_rewordings`, and nothing else.
pub fn expect_three_rewordings(tab: BrowserTab) {
  expect tab.texts(css("#rows-used")) == ["9 rows were used, and 0 left out."]
  expect tab.texts(css(".lede"))
    == ["6 searches, 0 of them half-typed, joined into 3 attempts by 3 visitors."]
  expect findings(tab) == ["rollback → revert Leads to Reverting. 3 visitors"]
  expect tab.count(css(".versions")) == 0
  expect tab.texts(css("tbody td:nth-child(5)")) == ["ann", "bob", "cy"]
}
