import test_tabs { BrowserTab, css, open_tab }
import ../analysis/helpers { search }
import ../loading/csv_helpers { three_rewordings }
import ../page_helpers { figures, findings, heading, load, open_loaded, open_with, small_log }

with test_tabs

fn slide(tab: BrowserTab, label: Str, to: Int) {
  tab.click("Rules and data")
  tab.type(label, "{to}")
  tab.click("Done")
}

test "a shorter threshold turns a quick return into a success, until it's put back" {
  tab = open_with(small_log())
  slide(tab, "A return is immediate under", 7)
  tab.reload()
  expect figures(tab) == ["4", "4", "0", "5", "1"]
  tab.click("Rules and data")
  tab.click("Use the usual thresholds")
  expect figures(tab) == ["3", "4", "1", "5", "1"]
  expect tab.value("A return is immediate under") == "10"
}

test "each pause decides which searches are joined" {
  tab = open_with([search(0, "cron"), search(60, "undo deploy"), search(460, "revert deploy")])
  expect figures(tab)[3] == "3"
  slide(tab, "Join any search within", 60)
  expect figures(tab)[3] == "2"
  slide(tab, "Join one that shares a word within", 7)
  expect figures(tab)[3] == "1"
}

test "asking for more visitors empties the lists" {
  tab = open_with(small_log())
  expect tab.count(css(".finding")) == 3
  slide(tab, "Each finding needs", 4)
  expect tab.count(css(".finding")) == 0
}

test "a saved threshold of one visitor is refused" {
  tab = open_with(small_log().filter(search => search.visitor == 1))
  tab.store(:local, "settings", `{"several":1}`)
  tab.reload()
  expect tab.is_visible("Held back: 1 change made by fewer than 3 visitors.")
}

test "one stray click doesn't erase the reader's visits" {
  tab = open_with(small_log())
  tab.click("Rules and data")
  tab.click("Forget your 13 visits")
  tab.press("escape")
  tab.reload()
  expect figures(tab) == ["3", "4", "1", "5", "1"]
}

test "the month can be made up afresh, or left out" {
  tab = open_tab("/")
  first = figures(tab)
  tab.click("Rules and data")
  tab.click("Make up another month")
  expect figures(tab) != first
  tab.click("Include the made-up month")
  expect heading(tab) == "Wherry docs · your own searches"
  expect figures(tab) == List<Text>.filled(5, "0")
}

test "the sheet gives the rules that have no slider too" {
  tab = open_with([])
  tab.click("Rules and data")
  rules: List<Str> = [
    "straying if fewer than one in ten of a phrase's visitors",
    "one in five of those who gave up with the rarer phrase",
    "a page's whole title",
    "shown as the singular",
    "gave up only if its version has the page",
  ]

  for rule in rules { expect tab.has_text(css(".rules"), rule) }
}

test "a stay that any row ends within ten seconds is no success" {
  row = each("09:00:21.999Z,back,,,,", "09:00:15Z,search,keys,,,2.10")
  tab = open_loaded(three_rewordings() + "cy,2027-01-04T{row}")
  expect tab.texts(css("tbody td:nth-child(5)")) == ["ann", "bob", "cy"]
  expect tab.texts(css("tbody .ending"))
    == ["Settled on Reverting", "Settled on Reverting", "Looked, then gave up"]
  expect findings(tab).is_empty()
  expect tab.texts(css("#synonyms footer"))
    == ["Held back: 1 change made by fewer than 3 visitors."]
}

test "a stay of ten seconds is a success, until the threshold is raised" {
  tab = open_loaded(three_rewordings() + "cy,2027-01-04T09:00:22Z,back,,,,")
  expect findings(tab) == ["rollback → revert Leads to Reverting. 3 visitors"]
  tab.click("Rules and data")
  tab.type("A return is immediate under", "11")
  tab.click("Done")
  test_tabs.wait(1s)
  expect figures(tab) == ["0", "2", "1", "0", "0"]
}

test "the page says that it's working while a new threshold is applied to the log" {
  tab = open_with([])
  tab.store(:local, "settings", `{"quick_return_seconds":11}`)
  load(tab, three_rewordings() + "cy,2027-01-04T09:00:22Z,back,,,,")
  expect figures(tab) == ["0", "2", "1", "0", "0"]
  tab.click("Rules and data")
  tab.click("Use the usual thresholds")
  expect tab.is_visible("Reading your log again…")
  test_tabs.wait(1s)
  expect not tab.is_visible("Reading your log again…")
  expect figures(tab) == ["0", "3", "0", "0", "0"]
}
