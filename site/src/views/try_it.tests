import test_tabs { BrowserTab, css, open_tab, wait }
import ../analysis/helpers { crowd, visits }
import ../page_helpers { figures, open_with }

with test_tabs

fn open_site() -> BrowserTab {
  tab = open_with([])
  tab.click("Search the docs yourself")
  tab
}

// Backspaces over what's in the box, and types the text. Each key is a search.
fn retype(tab: BrowserTab, text: Str) {
  for _ in 0..tab.value("Search the docs").size { tab.press_in("Search the docs", "backspace") }
  tab.type("Search the docs", text)
  wait(4s)
}

fn find_by_rewording(tab: BrowserTab) {
  retype(tab, "wipe cache")
  retype(tab, "purge cache")
  tab.click("Open Starting afresh")
}

test "typing and backspacing leave just the phrases that were meant" {
  tab = open_site()
  find_by_rewording(tab)
  expect tab.texts(css(".story .search")) == ["wipe cache 0 results", "purge cache 1 result"]
  expect tab.texts(css(".story .typing"))[0] == "Half-typed: w · wi · 6 more · wipe cach"
  tab.click("Leave the site")
  tab.reload()
  expect figures(tab) == ["0", "1", "0", "0", "0"]
  expect tab.texts(css(".trail")) == ["wipe cache → purge cache"]
}

test "the same change makes a synonym from three visitors, and not from one who repeats it" {
  tab = open_site()
  for _ in 0..3 {
    find_by_rewording(tab)
    wait(20s)
  }

  short = "wipe → purge has 1 of the 3 visitors that a synonym needs."
  expect tab.texts(css(".tally")) == [short, short, short]
  for _ in 0..2 {
    tab.click("Come back as someone else")
    expect tab.count(css("#synonyms .finding")) == 0
    find_by_rewording(tab)
  }

  expect tab.texts(css(".tally")) == ["wipe → purge is a synonym to add, from 3 visitors."]
  tab.press("escape")
  expect tab.texts(css("#synonyms .title")) == ["wipe → purge"]
}

test "each phrase that failed on the way has its own tally" {
  tab = open_site()
  retype(tab, "flush cache")
  find_by_rewording(tab)
  expect tab.texts(css(".tally code")) == ["flush → purge", "wipe → purge"]
}

test "the visit is read with the reader's own thresholds" {
  tab = open_with([])
  tab.store(:local, "settings", `{"several":5,"quick_return_seconds":20}`)
  tab.reload()
  tab.click("Search the docs yourself")
  find_by_rewording(tab)
  expect tab.texts(css(".tally")) == ["wipe → purge has 1 of the 5 visitors that a synonym needs."]
  wait(15s)
  tab.click("Back to the results")
  expect tab.texts(css(".story .ending")) == ["Looked, then gave up"]
  expect tab.count(css(".tally")) == 0
}

test "a slip isn't tallied if the log shows that its phrase returns the page" {
  set_time_limit(120s)
  tab = open_tab("/")
  tab.click("Search the docs yourself")
  retype(tab, "timeuot")
  retype(tab, "limits")
  tab.click("Open Limits and quotas")
  expect tab.texts(css(".story .search")) == ["timeuot 0 results", "limits 1 result"]
  expect tab.texts(css(".story .ending")) == ["Settled on Limits and quotas"]
  expect tab.texts(css(".tally")).is_empty()
}

// Others have given up on "wipe cache", and the reader tries it on the way to a page.
fn find_after(gave_up: Int) -> BrowserTab {
  tab = open_with(visits(crowd(gave_up), ["wipe cache"]))
  tab.click("Search the docs yourself")
  retype(tab, "flush cache")
  find_by_rewording(tab)
  tab
}

test "a change that strays isn't tallied, and the page says why" {
  tab = find_after(10)
  expect tab.texts(css(".story .ending")) == ["Settled on Starting afresh"]
  expect tab.texts(css(".tally code")) == ["flush → purge"]
  expect tab.texts(css(".stray")) == [
    "wipe → purge isn't counted, since it's straying: fewer than one in ten of the visitors who tried “wipe cache” settled on Starting afresh, and that phrase doesn't return it in any version.",
  ]
}

test "a reader who's one in ten of a phrase's visitors hasn't strayed" {
  tab = find_after(9)
  expect tab.texts(css(".tally code")) == ["flush → purge", "wipe → purge"]
  expect tab.count(css(".stray")) == 0
}

test "going straight back undoes the success, and going back later doesn't" {
  tab = open_site()
  retype(tab, "logs")
  for (stay, ending) in [(9s, "Looked, then gave up"), (10s, "Settled on Reading logs")] {
    tab.click("Open Reading logs")
    wait(stay)
    tab.click("Back to the results")
    expect tab.texts(css(".story .ending")) == [ending]
  }
}

test "typing over an open page is a return from it" {
  tab = open_site()
  retype(tab, "logs")
  tab.click("Open Reading logs")
  wait(2s)
  retype(tab, "tail")
  expect tab.texts(css(".story .ending")) == ["Looked, then gave up"]
  expect tab.is_visible("No results for “tail”.")
}

test "changing the version searches again, in a new attempt" {
  tab = open_site()
  retype(tab, "docker")
  tab.type("Docs version", "2.8")
  tab.click("Open Docker images")
  expect tab.texts(css(".story .ending")) == ["Opened nothing", "Settled on Docker images"]
}

test "leaving without a search adds nothing, and visits can be forgotten" {
  tab = open_site()
  tab.click("Leave the site")
  expect tab.stored(:local, "own-searches") == "[]"
  tab.click("Search the docs yourself")
  retype(tab, "zap")
  tab.click("Leave the site")
  expect figures(tab) == ["0", "0", "0", "1", "0"]
  tab.click("Rules and data")
  tab.click("Forget your 1 visit")
  tab.click("Forget them")
  expect figures(tab) == ["0", "0", "0", "0", "0"]
}

test "visits in two tabs at once are two visitors" {
  first = open_site()
  second = open_tab("/")
  second.click("Search the docs yourself")
  for tab in [first, second] { retype(tab, "zap") }
  for tab in [first, second] { tab.click("Leave the site") }
  expect first.texts(css(".lede"))
    == ["6 searches, 4 of them half-typed, joined into 2 attempts by 2 visitors."]
}

test "a visit is kept, however the page is left in the middle of it" {
  tab = open_site()
  find_by_rewording(tab)
  match each("reload", "close", "go elsewhere") {
    "reload" => tab.reload()
    "close" => tab.close()
    else => tab.visit("/?version=3.1")
  }

  expect open_tab("/").texts(css(".trail")) == ["wipe cache → purge cache"]
}
