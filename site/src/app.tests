// The page as a whole.
import test_tabs { css }
import ./loading/csv_helpers { git_and_helm, header, many_findings, rewording }
import ./page_helpers { endings, figures, open_loaded, open_with, small_log, version_buttons }

with test_tabs

test "the figures at the top account for every search and attempt" {
  tab = open_with(small_log())
  expect tab.texts(css(".lede"))
    == ["21 searches, 2 of them half-typed, joined into 14 attempts by 13 visitors."]
  expect tab.texts(css(".figure")) == ["3 21%", "4 29%", "1 7%", "5 36%", "1 7%"]
  expect tab.texts(css(".versions small")) == ["43% fail", "50% fail", "100% fail", "13% fail"]
}

test "an empty log draws an empty page" {
  tab = open_with([])
  expect tab.texts(css(".figure")) == List.filled(5, "0 0%")
  expect tab.count(css(".stop")) == 0
}

test "no run of clicks and keys breaks the page" {
  set_time_limit(120s)
  open_with(small_log()).run_random_steps(150)
}

test "no run of clicks and keys breaks the page, with a log loaded" {
  set_time_limit(120s)
  open_loaded(many_findings(2) + git_and_helm().lines()[1..].map(it => "{it}\n").join(""))
    .run_random_steps(60)
}

// 50,000 rows and 5,000 phrases, on 500 pages in 12 versions. Just 200 pages are settled on.
fn real_month() -> (Text, Text) {
  var pages = "page,title\n", log: Text = header
  for page in 0..500 { pages.add("/{page},Guide {page}\n") }
  for number in 0..75 {
    log.add(
      rewording("maker {number}").replace("rollback", "undo{number / 3}x").replace("/undo", "/0")
    )
  }

  for visitor in 0..24_888 {
    (phrase, start) = (visitor % 5000, "{visitor},2027-01-05T09:00")
    log.add("{start}:00Z,search,topic{phrase}x,/{phrase % 200},,2.{visitor % 12}\n")
    log.add("{start}:05Z,click,,,/{phrase % 200},\n")
  }

  (log, pages)
}

test "a real month has its 25 synonyms, and a flow whose endings add up" {
  set_time_limit(120s)
  (log, pages) = real_month()
  tab = open_loaded(log, pages: pages)
  expect tab.texts(css("#rows-used")) == ["50,001 rows were used, and 0 left out."]
  expect version_buttons(tab).size == 13
  for listed in [20, 25] {
    expect tab.count(css("#synonyms .finding")) == listed
    tab.set_clipboard("")
    tab.click("Copy as synonyms.txt")
    expect tab.copied()?.lines().size == 25
    tab.click(css("#synonyms .rest"))
  }

  // The first 88 pages have 125 attempts each, and the rest have 124.
  tab.click("Found first time")
  expect figures(tab)[0] == "24,888"
  expect endings(tab).sorted()
    == (List.filled_by(30, page => "Guide {page} 125") + ["Other pages 21138"]).sorted()
}

test "a visit that was saved before logs could be loaded still opens" {
  tab = open_with([])
  tab.store(
    :local,
    "own-searches",
    `[{"visitor":901,"at":"2026-12-01T09:00:00.000Z","version":"v2_8","text":"logs","results":["logs"],"clicks":[{"doc":"logs","back_after":75000}]}]`,
  )
  tab.visit("/?page=logs&version=2.8")
  expect tab.texts(css("tbody td"))[..5] == ["logs", "Settled on Reading logs", "1", "2.8", "901"]
}
