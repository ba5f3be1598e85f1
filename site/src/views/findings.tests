import test_tabs { BrowserTab, css, open_tab }
import ../sample/wherry { WherryDoc }
import ../analysis/helpers { crowd, stays, visits }
import ../analysis/searches { Search }
import ../loading/csv_helpers { header, many_findings, searching }
import ../page_helpers { figures, findings, open_loaded, open_with, small_log }

with test_tabs

test "each trouble is on its own list, with its evidence" {
  tab = open_with(small_log())
  expect tab.texts(css("#synonyms .title")) == ["cron → schedule"]
  expect tab.texts(css("#synonyms .detail")) == ["Leads to Scheduled jobs. 1 attempt gave up."]
  expect tab.texts(css("#buried .title")) == ["Limits and quotas"]
  expect tab.texts(css("#buried .detail")) == ["Result 5 to 7 for timeout. 1 attempt gave up."]
  expect tab.texts(css(".ladder .here")) == ["5", "7"]
  expect tab.texts(css("#missing .title")) == ["terraform"]
  expect tab.texts(css("#missing .detail")) == ["Also tried: pulumi."]
  expect tab.texts(css(".count")) == List.filled(3, "3 visitors")
}

test "the lists are ranked by visitors" {
  log = small_log()
    + visits([20, 21, 22, 23], ["ssl", "tls"], clicks: stays(:certificates))
    + visits([24, 25, 26, 27, 28], ["proxy"])
  tab = open_with(log)
  expect tab.texts(css(".title"))
    == ["ssl → tls", "cron → schedule", "Limits and quotas", "proxy", "terraform"]
  expect tab.texts(css(".count b")) == ["4", "3", "3", "5", "3"]
  tab.click("Copy as synonyms.txt")
  expect tab.copied() == "ssl => ssl, tls\ncron => cron, schedule\n"
}

test "the lists follow the version, but an outcome can't make a page seem missing" {
  tab = open_with(small_log() + visits([20, 21, 22], ["cron"], version: :v3_0))
  tab.click("Opened nothing")
  expect tab.texts(css(".title")) == ["cron → schedule", "Limits and quotas", "terraform"]
  tab.click("Version 3.0")
  expect tab.texts(css(".title")) == ["terraform"]
  expect tab.is_visible("Subjects with no page on 3.0")
  expect tab.is_visible("No successful change was made by 3 different visitors.")
}

test "a change by too few visitors is held back" {
  tab = open_with(visits([1, 2, 2], ["ssl", "tls"], clicks: stays(:certificates)))
  expect tab.texts(css("#synonyms footer"))
    == ["Held back: 1 change made by fewer than 3 visitors."]
}

test "a subject says which versions do have its page" {
  log = visits([1, 2, 3], ["docker"], clicks: stays(:docker), version: :v2_8)
    + visits([4, 5, 6], ["docker"])
  tab = open_with(log, address: "/?phrase=docker")
  expect tab.texts(css("#missing .detail")) == ["Docker images is only in 2.8."]
  expect tab.texts(css(".verdict"))
    == ["The answer is in Docker images, which not every version has."]
}

test "clicking a finding shows its phrase in the flow" {
  tab = open_with(small_log(), address: "/?outcome=first_try")
  tab.click(css("#missing .finding"))
  expect tab.texts(css("#flow h2")) == ["4 attempts that tried “terraform”"]
  expect tab.texts(css("[aria-current=true] .title")) == ["terraform"]
}

test "clicking a finding keeps the version that it was listed for" {
  tab = open_with(small_log(), address: "/?version=3.0")
  tab.click(css("#missing .finding"))
  expect tab.address() == "/?phrase=terraform&version=3.0"
}

test "a phrase in the flow says which kind of trouble it has" {
  tab = open_with(small_log())
  verdicts: List<(Str, List<Text>)> = [
    ("cron", ["The answer is in Scheduled jobs, which says “schedule” where people type “cron”."]),
    ("timeout", ["The answer is in Limits and quotas, which is too far down the results."]),
    ("pulumi", ["No page seems to have the answer."]),
    ("schedule", []),
  ]

  for (phrase, expected) in verdicts {
    tab.visit("/?phrase={phrase}")
    expect tab.texts(css(".verdict")) == expected
  }
}

// Each spelling is a different visitor's first search. They all go on alike, and settle on `doc`.
fn starting_from(spellings: [Str], then: [Str], doc: WherryDoc) -> List<Search> {
  var log = List<Search>()
  for i, spelling in spellings {
    log.append(visits([i + 1], [spelling] + then, clicks: stays(doc), seconds_apart: 8))
  }

  log
}

const slips: List<Str> = ["timeuot", "tiemout", "timeouts"]

test "a slip that's mended leaves a buried page, and no synonym" {
  tab = open_with(starting_from(slips, ["timeout", "limits"], :limits))
  expect tab.texts(css("#synonyms .title")).is_empty()
  expect not tab.has_text(css("#synonyms"), "Held back")
  expect tab.texts(css("#buried .finding"))
    == ["Limits and quotas Result 7 for timeout. 1 2 3 4 5 6 7 3 visitors"]
}

test "a slip is no synonym if someone else's search shows that its phrase returns the page" {
  tab = open_with(starting_from(slips, ["limits"], :limits) + visits([4], ["timeout"]))
  expect tab.count(css(".finding")) == 0
  expect not tab.has_text(css("#synonyms"), "Held back")
}

test "a slip counts towards a synonym if its phrase never returned the page" {
  spellings: List<Str> = ["clear cache", "clear cahce", "Clear-cache"]
  tab = open_with(starting_from(spellings, ["purge cache"], :fresh_builds))
  expect tab.texts(css("#synonyms .title")) == ["clear → purge"]
  expect tab.texts(css("#synonyms .count b")) == ["3"]
}

test "what half a word returns doesn't rule out a synonym for the whole one" {
  log = visits([1, 2, 3], ["cache", "certificate"], clicks: stays(:certificates), seconds_apart: 8)
  half = visits([4], ["c"])
  expect half[0].results.has("certificates")
  tab = open_with(log + half)
  expect tab.texts(css("#synonyms .title")) == ["cache → certificate"]
  expect tab.texts(css("#synonyms .count b")) == ["3"]
}

test "the first month has eight synonyms, and holds back no change that strayed" {
  tab = open_tab("/")
  (titles, counts) = (tab.texts(css("#synonyms .title")), tab.texts(css("#synonyms .count b")))
  expect titles.size == 8
  expect (titles[0], counts[0]) == ("undo → rollback", "39")
  expect (titles[7], counts[7]) == ("clear → purge", "10")
  expect tab.texts(css("#synonyms footer")) == ["Copy as synonyms.txt"]
}

test "the first month's lists have each finding with its figures" {
  tab = open_tab("/")
  expect tab.texts(css("#synonyms .finding")) == [
    "undo → rollback Leads to Rollback. 33 attempts gave up. 39 visitors",
    "cron → schedule Leads to Scheduled jobs. 18 attempts gave up. 38 visitors",
    "revert → rollback Leads to Rollback. 15 attempts gave up. 27 visitors",
    "hooks → plugins Leads to Plugins. 13 attempts gave up. 26 visitors",
    "ssl → certificate Leads to Certificates. 34 attempts gave up. 24 visitors",
    "api key → secrets Leads to Secrets. 8 attempts gave up. 22 visitors",
    "https → certificate Leads to Certificates. 10 attempts gave up. 20 visitors",
    "clear → purge Leads to Starting afresh. 9 attempts gave up. 10 visitors",
  ]
  expect tab.texts(css("#buried .title")) == ["Starting afresh", "Limits and quotas", "Team roles"]
  expect tab.texts(css("#buried .count b")) == ["46", "41", "16"]
  expect tab.texts(css("#missing .finding")) == [
    "terraform Also tried: pulumi, cloudformation. 70 visitors",
    "docker Also tried: container. Docker images is only in 2.8. 40 visitors",
    "windows Also tried: wsl. 25 visitors",
    "proxy Also tried: corporate firewall. 19 visitors",
    "monorepo Also tried: workspaces. Workspaces is only in 3.1. 15 visitors",
    "backup Also tried: restore database. 14 visitors",
  ]
}

test "in the sixth month, the page that people misspell their way to is only buried" {
  set_time_limit(120s)
  tab = open_tab("/")
  tab.click("Rules and data")
  for _ in 0..5 { tab.click("Make up another month") }
  tab.click("Done")

  (titles, counts) = (tab.texts(css("#synonyms .title")), tab.texts(css("#synonyms .count b")))
  expect titles.size == 8 and not titles.has("timeout → limits")
  expect (titles[0], counts[0]) == ("undo → rollback", "40")
  expect tab.texts(css("#synonyms footer")) == ["Copy as synonyms.txt"]
  tab.click("Copy as synonyms.txt")
  expect tab.copied()?.contains("timeout") == false

  tab.click(css("#buried .title", text: "Limits and quotas"))
  expect tab.address() == "/?phrase=timeout"
  expect tab.texts(css("#buried [aria-current=true] .count b")) == ["32"]
  expect tab.texts(css(".verdict"))
    == ["The answer is in Limits and quotas, which is too far down the results."]
}

// Three visitors go on from "terraform" to another subject, and the rest give up.
fn terraform(gave_up: Int) -> List<Search> {
  visits(crowd(gave_up), ["terraform"])
    + visits([1, 2, 3], ["terraform", "install"], clicks: stays(:install))
}

test "three visitors who move on don't erase a subject that 28 gave up on" {
  tab = open_with(terraform(28))
  expect tab.texts(css("#synonyms .title")).is_empty()
  expect not tab.has_text(css("#synonyms"), "Held back")
  expect tab.texts(css("#missing .title")) == ["terraform"]
  expect tab.is_visible("That leaves out straying, and phrases that already return their page.")
  expect tab.texts(css("#missing .count b")) == ["28"]
  expect tab.texts(css("#missing .detail")) == ["3 visitors went on to Installing Wherry."]
  expect tab.texts(css("[data-outcome=reworded] .figure b")) == ["3"]
}

test "where visitors strayed to is from the whole log, whatever the version and the threshold" {
  tab = open_with(terraform(28) + visits(crowd(5, from: 200), ["terraform"], version: :v2_8))
  tab.store(:local, "settings", `{"several":5}`)
  tab.visit("/?version=2.8")
  expect findings(tab) == ["terraform 3 visitors went on to Installing Wherry. 5 visitors"]
}

test "three visitors who are one in ten make a synonym" {
  tab = open_with(terraform(27))
  expect findings(tab)
    == ["terraform → install Leads to Installing Wherry. 27 attempts gave up. 3 visitors"]
}

test "nobody strays to a page that their phrase returns, however few they are" {
  tab = open_with(
    visits(crowd(40), ["timeout"]) + visits([1, 2, 3], ["timeout"], clicks: stays(:limits))
  )
  expect tab.texts(css(".title")) == ["Limits and quotas"]
  expect tab.texts(css("#buried .detail")) == ["Result 7 for timeout. 40 attempts gave up."]
  expect tab.texts(css("#buried .count b")) == ["3"]
}

test "a page isn't missing for a search of its very title, though it is for part of one" {
  tab = open_with(visits([1, 2, 3], ["rollback"]) + visits([4, 5, 6], ["api"]))
  expect findings(tab) == ["api 3 visitors"]
}

test "a title answers only in the versions that have its page" {
  tab = open_with(visits([1, 2, 3], ["Docker images"]))
  expect findings(tab) == ["docker images Docker images is only in 2.8. 3 visitors"]
  expect open_with(visits([1, 2, 3], ["Docker images"], version: :v2_8)).count(css(".finding")) == 0
}

test "a singular and its plural add up to one synonym, though both are in the docs" {
  tab = open_with(
    visits([1, 2], ["ssl", "certificate"], clicks: stays(:certificates))
      + visits([3], ["ssl", "certificates"], clicks: stays(:certificates))
  )
  expect findings(tab) == ["ssl → certificate Leads to Certificates. 3 visitors"]
  expect tab.texts(css("#synonyms footer")) == ["Copy as synonyms.txt"]
}

test "a synonym doesn't count those who gave up in a version that lacks its page" {
  tab = open_with(
    visits([1, 2, 3], ["addons", "plugins"], clicks: stays(:plugins))
      + visits([4, 5], ["addons"])
      + visits([6, 7, 8, 9], ["addons"], version: :v2_8)
  )
  expect findings(tab) == [
    "addons → plugins Leads to Plugins. 2 attempts gave up. 3 visitors",
    "addons Plugins is only in 3.0 and 3.1. 4 visitors",
  ]
}

test "a buried page has its address if it shares its title or has none" {
  (results, page, name) =
    each(("/a /b /c /git", "/git", "Git (/git)"), ("/keys /a /b /c", "/c", "/c"))
  tab = open_loaded(header + searching(3, ["token"], opens: page, results: results))
  expect findings(tab) == ["{name} Result 4 for token. 1 2 3 4 3 visitors"]
}

test "a click on a page that its search didn't list is a success, and buries nothing" {
  tab = open_loaded(header + searching(3, ["token"], opens: "/keys", results: "/a /b /c /git"))
  expect figures(tab) == ["3", "0", "0", "0", "0"]
  expect findings(tab).is_empty()
}

fn list_sizes(tab: BrowserTab) -> List<Int> {
  lists: List<Str> = ["synonyms", "buried", "missing"]
  lists.map(id => tab.count(css("#{id} .finding")))
}

test "each list shows 20 until the rest are asked for, and copying takes every synonym" {
  tab = open_loaded(many_findings(21))
  expect list_sizes(tab) == [20, 20, 20]
  tab.click("Copy as synonyms.txt")
  expect tab.copied()?.lines().size == 21
  tab.click("Show all 21 pages")
  expect list_sizes(tab) == [20, 21, 20]
  tab.click("Show all 21 synonyms")
  tab.click("Show all 21 subjects")
  tab.click("Show the first 20 pages")
  expect list_sizes(tab) == [21, 20, 21]
}

test "a list of just 20 has no more to ask for" {
  tab = open_loaded(many_findings(20))
  expect list_sizes(tab) == [20, 20, 20] and tab.count(css(".rest")) == 0
}
