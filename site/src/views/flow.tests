import test_tabs { css }
import ../loading/csv_helpers { header, searching, three_rewordings }
import ../page_helpers { column, endings, open_loaded, open_with, small_log }

with test_tabs

test "the flow starts with the attempts that went wrong at first" {
  tab = open_with(small_log())
  expect tab.texts(css("#flow h2")) == ["10 attempts that went wrong at first"]
  expect column(tab, "First phrase") == ["cron 4", "timeout 2", "terraform 4"]
  expect column(tab, "Second") == ["schedule 3", "limits 1", "pulumi 2"]
  expect endings(tab)
    == ["Scheduled jobs 3", "Limits and quotas 1", "Looked, then gave up 1", "Opened nothing 5"]
  expect tab.count(css(".ribbon[data-outcome=reworded]")) == 2
  expect tab.count(css(".ribbon[data-outcome=nothing]")) == 3
}

test "each bar is 14 pixels high for each attempt in it" {
  tab = open_with(small_log())
  expect tab.attribute(css("[aria-label=Second] .stop:first-child .bar"), "style")
    == "height: 42px;"
}

test "clicking a phrase, a version and an outcome narrows the flow each time" {
  tab = open_with(small_log())
  tab.click("timeout 2")
  expect endings(tab) == ["Limits and quotas 3", "Looked, then gave up 1"]
  expect tab.texts(css(".figure")) == ["2 50%", "1 25%", "1 25%", "0 0%", "0 0%"]
  expect tab.texts(css(".versions small")) == ["25% fail", "0% fail", "no attempts", "33% fail"]
  tab.click("Version 3.1")
  expect endings(tab) == ["Limits and quotas 2", "Looked, then gave up 1"]
  tab.click("Looked, then gave up")
  expect tab.texts(css("#flow h2"))
    == ["1 attempt on 3.1 that tried “timeout” and looked at pages but gave up"]
  expect column(tab, "First phrase") == ["timeout 1"]
}

test "clicking a page shows every way that people reached it" {
  tab = open_with(small_log())
  tab.click("Scheduled jobs 3")
  expect column(tab, "First phrase") == ["cron 3", "schedule 1"]
  tab.click("Scheduled jobs 4")
  expect tab.address() == "/"
}

test "a phrase is followed wherever it came in an attempt" {
  tab = open_with(small_log())
  tab.click("schedule 3")
  expect column(tab, "First phrase") == ["cron 3", "schedule 1"]
}

test "the flow's endings pick their outcomes" {
  tab = open_with(small_log())
  tab.click("Opened nothing 5")
  expect tab.address() == "/?outcome=nothing"
  tab.click("Stopped typing")
  tab.click("Half a phrase 1")
  expect tab.address() == "/"
}

test "pointing at a phrase lights just the ribbons that pass through it" {
  tab = open_with(small_log())
  tab.hover("pulumi 2")
  expect tab.count(css(".ribbon.lit")) == 1
  tab.hover("Opened nothing 5")
  expect tab.count(css(".ribbon.lit")) == 3
}

test "rare phrases can be named" {
  tab = test_tabs.open_tab("/")
  expect tab.count(css(".stop", text: "Other phrases 4")) == 1
  tab.click("Other phrases 4")
  expect tab.is_checked("Name the rare phrases too")
  expect not tab.has_text(css(".diagram"), "Other phrases")
}

test "a page that only the log names can be picked and linked to, whatever its address" {
  page = "https://x.test/a?b=1&c=%20+é#d"
  tab = open_loaded(three_rewordings() + searching(3, ["token"], opens: page, results: ""))
  tab.click("Found first time")
  tab.click("{page} 3")
  tab.reload()
  test_tabs.wait(1s)
  expect tab.texts(css("#flow h2"))
    == ["3 attempts that found a page first time and settled on {page}"]
}

test "a search with no words that found a page has a name in the flow, and can be followed" {
  tab = open_loaded(
    three_rewordings() + searching(3, [each("", "how to")], opens: "/keys", results: "")
  )
  tab.click("Found first time")
  tab.click("(no words) 3")
  expect tab.texts(css("#flow h2"))
    == ["3 attempts that tried “(no words)” and found a page first time"]
}

test "the flow names the 30 pages that most settled on, with ties by title, and any that's picked" {
  // The titles are in the opposite order to the addresses and the rows. The last has two visitors.
  var pages = "page,title\n", log: Text = header
  for number in 0..33 { pages.add("/{number.zero_pad(2)},Page {42 - number}\n") }
  for visitor in 0..34 {
    log.add("{visitor},2027-01-04T09:00:00Z,search,page,,,\n")
    log.add("{visitor},2027-01-04T09:00:01Z,click,,,/{(visitor % 33).zero_pad(2)},\n")
  }

  tab = open_loaded(log, pages: pages)
  tab.click("Found first time")
  expect endings(tab).sorted()
    == ["Other pages 3"] + List.filled_by(29, i => "Page {10 + i} 1") + ["Page 42 2"]
  expect endings(tab).last() == "Other pages 3"
  tab.visit("/?page=%2F01")
  test_tabs.wait(1s)
  expect endings(tab) == ["Page 41 1"]
}

test "a flow of many screens comes to name every phrase" {
  var log: Text = header
  for number in 100..500 {
    log.add("{number},2027-01-04T09:00:00Z,search,zap{number},,,\n")
  }

  tab = open_loaded(log)
  tab.click("Other phrases 385")
  test_tabs.wait(1s)
  expect tab.count(css(".stop.phrase")) == 400 and tab.count(css(".ribbon")) == 400
  expect endings(tab) == ["Opened nothing 400"]
}
