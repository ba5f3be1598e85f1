// Today's rules, on a loaded log.
import test_tabs { BrowserTab, css }
import ./page_helpers { endings, figures, findings, load, open_loaded, open_with }
import ./loading/csv_helpers { header, rewording, searching, three_rewordings }

with test_tabs

fn version_buttons(tab: BrowserTab) -> List<Text> { tab.texts(css(".versions span")) }

test "a stay that any row ends within ten seconds is no success" {
  row = each("09:00:21.999Z,back,,,,", "09:00:15Z,search,keys,,,2.10")
  tab = open_loaded(three_rewordings() + "cy,2027-01-04T{row}")
  expect tab.texts(css("tbody td:nth-child(5)")) == ["ann", "bob", "cy"]
  expect tab.texts(css("tbody .ending"))
    == ["Settled on Reverting", "Settled on Reverting", "Looked, then gave up"]
  expect findings(tab).is_empty()
  expect tab.texts(css("#synonyms footer"))
    == ["Held back: 1 change made by fewer than 3 visitors."]
}

test "a stay of ten seconds is a success, until the threshold is raised" {
  tab = open_loaded(three_rewordings() + "cy,2027-01-04T09:00:22Z,back,,,,")
  expect findings(tab) == ["rollback → revert Leads to Reverting. 3 visitors"]
  tab.click("Rules and data")
  tab.type("A return is immediate under", "11")
  tab.click("Done")
  test_tabs.wait(1s)
  expect figures(tab) == ["0", "2", "1", "0", "0"]
}

test "the page says that it's working while a new threshold is applied to the log" {
  tab = open_with([])
  tab.store(:local, "settings", `{"quick_return_seconds":11}`)
  load(tab, three_rewordings() + "cy,2027-01-04T09:00:22Z,back,,,,")
  expect figures(tab) == ["0", "2", "1", "0", "0"]
  tab.click("Rules and data")
  tab.click("Use the usual thresholds")
  expect tab.is_visible("Reading your log again…")
  test_tabs.wait(1s)
  expect not tab.is_visible("Reading your log again…")
  expect figures(tab) == ["0", "3", "0", "0", "0"]
}

test "the loaded pages decide what's a title and what's half a word, and Wherry's don't" {
  tab = open_loaded(
    header + searching(3, ["rollback"]) + searching(3, ["work"]) + searching(3, ["reve"])
  )
  expect findings(tab) == ["rollback 3 visitors", "work 3 visitors"]
  expect figures(tab) == ["0", "0", "0", "6", "3"]
}

fn git_and_helm() -> Text {
  header
    + searching(3, ["git"])
    + searching(3, ["git"], version: "2.9")
    + searching(3, ["helm"], version: "2.9")
}

test "a shared title leads to both of its pages, and versions are in the order of their numbers" {
  tab = open_loaded(git_and_helm())
  expect findings(tab) == ["helm Helm is only in 2.10. 3 visitors"]
  expect version_buttons(tab) == ["All versions", "2.9", "2.10"]
  tab.click("Version 2.10")
  expect findings(tab).is_empty() and figures(tab)[3] == "3"
}

test "a subject names each page that has its title, and their versions" {
  tab = open_loaded(header + searching(3, ["git"], version: "3.0"))
  expect findings(tab)
    == ["git Git (/old/git) is only in 2.9. Git (/git) is only in 2.10. 3 visitors"]
  tab.click(css(".finding"))
  expect tab.texts(css(".verdict")) == [
    "The answer is in Git (/old/git), which not every version has.",
    "The answer is in Git (/git), which not every version has.",
  ]
}

test "a log with no versions has every page, and no buttons" {
  tab = open_loaded(git_and_helm().lines().map(line => "{line.cut_last(',').0}").join("\n"))
  expect figures(tab)[3] == "9"
  expect findings(tab).is_empty() and version_buttons(tab).is_empty()
}

test "no version is last, has every page, and can be picked and linked to" {
  tab = open_loaded(git_and_helm() + searching(3, ["helm"], version: ""))
  expect version_buttons(tab) == ["All versions", "2.9", "2.10", "No version"]
  tab.click("No version")
  tab.reload()
  test_tabs.wait(1s)
  expect tab.texts(css(".versions [aria-pressed=true] span")) == ["No version"]
  expect findings(tab).is_empty() and figures(tab)[3] == "3"
  tab.click(css("tbody tr:first-child .trail"))
  expect tab.is_visible("Visitor helm 1, with no version")
}

test "a subject lists the versions that have its page, though nobody searched them" {
  pages = "page,title,versions\n/helm,Helm,3.0 2.10 2.9"
  expect findings(open_loaded(header + searching(3, ["helm"], version: "2.8"), pages: pages))
    == ["helm Helm is only in 2.9, 2.10 and 3.0. 3 visitors"]
}

test "a buried page has its address if it shares its title or has none" {
  (results, page, name) =
    each(("/a /b /c /git", "/git", "Git (/git)"), ("/keys /a /b /c", "/c", "/c"))
  tab = open_loaded(header + searching(3, ["token"], opens: page, results: results))
  expect findings(tab) == ["{name} Result 4 for token. 1 2 3 4 3 visitors"]
}

test "a click on a page that its search didn't list is a success, and buries nothing" {
  tab = open_loaded(header + searching(3, ["token"], opens: "/keys", results: "/a /b /c /git"))
  expect figures(tab) == ["3", "0", "0", "0", "0"]
  expect findings(tab).is_empty()
}

test "the table sorts visitors as people would" {
  rows = ["10", "9", "Bea", "al"].map(it => "{it},2027-01-04T09:00:00Z,search,zap,,,\n")
  tab = open_loaded(header + rows.join(""))
  tab.click("Visitor")
  expect tab.texts(css("tbody td:nth-child(5)")) == ["9", "10", "al", "Bea"]
}

// That many findings for each list. The numbers keep their words from being read as slips.
fn many_findings(count: Int) -> Text {
  var log: Text = header
  for number in 100..100 + count {
    log.add(searching(3, ["lost{number}"]))
    log.add(searching(3, ["low{number}"], opens: "/git", results: "/a /b /c /git"))
    for name in ["ann", "bob", "cy"] {
      log.add(rewording("{name}{number}").replace("rollback", "undo{number}"))
    }
  }

  log
}

fn list_sizes(tab: BrowserTab) -> List<Int> {
  lists: List<Str> = ["synonyms", "buried", "missing"]
  lists.map(id => tab.count(css("#{id} .finding")))
}

test "each list shows 20 until the rest are asked for, and copying takes every synonym" {
  tab = open_loaded(many_findings(21))
  expect list_sizes(tab) == [20, 20, 20]
  tab.click("Copy as synonyms.txt")
  expect tab.copied()?.lines().size == 21
  tab.click("Show all 21 pages")
  expect list_sizes(tab) == [20, 21, 20]
  tab.click("Show all 21 synonyms")
  tab.click("Show all 21 subjects")
  tab.click("Show the first 20 pages")
  expect list_sizes(tab) == [21, 20, 21]
}

test "a list of just 20 has no more to ask for" {
  tab = open_loaded(many_findings(20))
  expect list_sizes(tab) == [20, 20, 20] and tab.count(css(".rest")) == 0
}

// 50,000 rows and 5,000 phrases, on 500 pages in 12 versions. Just 200 pages are settled on.
fn real_month() -> (Text, Text) {
  var pages = "page,title\n", log: Text = header
  for page in 0..500 { pages.add("/{page},Guide {page}\n") }
  for number in 0..75 {
    log.add(
      rewording("maker {number}").replace("rollback", "undo{number / 3}x").replace("/undo", "/0")
    )
  }

  for visitor in 0..24_888 {
    (phrase, start) = (visitor % 5000, "{visitor},2027-01-05T09:00")
    log.add("{start}:00Z,search,topic{phrase}x,/{phrase % 200},,2.{visitor % 12}\n")
    log.add("{start}:05Z,click,,,/{phrase % 200},\n")
  }

  (log, pages)
}

test "a real month has its 25 synonyms, and a flow whose endings add up" {
  set_time_limit(120s)
  (log, pages) = real_month()
  tab = open_loaded(log, pages: pages)
  expect tab.texts(css("#rows-used")) == ["50,001 rows were used, and 0 left out."]
  expect version_buttons(tab).size == 13
  for listed in [20, 25] {
    expect tab.count(css("#synonyms .finding")) == listed
    tab.set_clipboard("")
    tab.click("Copy as synonyms.txt")
    expect tab.copied()?.lines().size == 25
    tab.click(css("#synonyms .rest"))
  }

  // The first 88 pages have 125 attempts each, and the rest have 124.
  tab.click("Found first time")
  expect figures(tab)[0] == "24,888"
  expect endings(tab).sorted()
    == (List.filled_by(30, page => "Guide {page} 125") + ["Other pages 21138"]).sorted()
}

test "no run of clicks and keys breaks the page, with a log loaded" {
  set_time_limit(120s)
  open_loaded(many_findings(2) + git_and_helm().lines()[1..].map(it => "{it}\n").join(""))
    .run_random_steps(60)
}
