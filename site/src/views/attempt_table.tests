import test_tabs { css }
import ../analysis/helpers { returns, search, stays }
import ../loading/csv_helpers { header }
import ../page_helpers { open_loaded, open_with, small_log }

with test_tabs

test "the table has the attempts in the flow, with the newest first" {
  tab = open_with(small_log(), address: "/?page=schedules")
  expect tab.texts(css(".trail")) == List<Text>.filled(3, "cron → schedule") + ["schedule"]
  expect tab.texts(css("tbody td:nth-child(5)")) == ["3", "2", "1", "5"]
  expect tab.texts(css("tbody td:nth-child(3)")) == List.filled(4, "2")
  tab.click("Stopped typing")
  expect tab.texts(css(".trail")) == ["enviro…"]
}

test "a story gives every search, and why it was read as it was" {
  tab = open_with([
    search(0, "ca"),
    search(1, "cac"),
    search(2, "Cache?", clicks: returns(:remote_cache, 4s)),
    search(96, "clear cache"),
    search(100, ""),
    search(110, "purge", clicks: stays(:fresh_builds)),
  ])

  tab.click("cache → clear cache → purge")
  expect tab.texts(css(".story p, .story .ending")) == [
    "Half-typed: ca · cac",
    "Cache? 8 results",
    "Grouped with “cache”.",
    "Opened Remote cache (result 2) but was back in 4 s, so it isn't a success.",
    "Same attempt: 1 min 30 s later, and shares “cache”.",
    "clear cache 1 result",
    "Same attempt: only 14 s later.",
    "purge 1 result",
    "Opened Starting afresh (result 1) and stayed.",
    "Settled on Starting afresh",
  ]

  tab.press("escape")
  expect tab.count(css(".story")) == 0
}

test "a row opens its own attempt after the table is sorted" {
  tab = open_with(small_log())
  tab.click("Phrases")
  tab.click("timeout → limits")
  expect tab.is_visible("Visitor 8, on version 2.8")
}

test "a row gives its version and ending, and its story how long a page was read" {
  tab = open_with(
    [search(0, "logs", clicks: returns(:logs, 75s), version: :v3_0)],
    address: "/?phrase=logs",
  )
  expect tab.texts(css("tbody td"))[..5] == ["logs", "Settled on Reading logs", "1", "3.0", "1"]
  tab.click(css(".trail"))
  expect tab.texts(css(".story .click"))
    == ["Opened Reading logs (result 1) and read for 1 min 15 s."]
}

test "the table sorts visitors as people would" {
  rows = ["10", "9", "Bea", "al"].map(it => "{it},2027-01-04T09:00:00Z,search,zap,,,\n")
  tab = open_loaded(header + rows.join(""))
  tab.click("Visitor")
  expect tab.texts(css("tbody td:nth-child(5)")) == ["9", "10", "al", "Bea"]
}
