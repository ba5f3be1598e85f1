import test_tabs { BrowserTab, css, open_tab, wait }
import ../page_helpers { choose_files, figures, findings, load, open_loaded }
import ../loading/csv_helpers {
  five_pages, header, pages_of, rewording, searching, three_rewordings, with_bad_rows,
}

with test_tabs

fn expect_three_rewordings(tab: BrowserTab) {
  expect tab.texts(css("#rows-used")) == ["9 rows were used, and 0 left out."]
  expect tab.texts(css(".lede"))
    == ["6 searches, 0 of them half-typed, joined into 3 attempts by 3 visitors."]
  expect findings(tab) == ["rollback → revert Leads to Reverting. 3 visitors"]
  expect tab.count(css(".versions")) == 0
  expect tab.texts(css("tbody td:nth-child(5)")) == ["ann", "bob", "cy"]
}

test "three visitors' rewording is a synonym, however the log is written" {
  rows = three_rewordings().lines()[1..].map(row => "{row}")
  tab = open_loaded(
    each(
      three_rewordings(),
      header + rows.reversed().join("\n"),
      header + rewording("ann", click_at: "2027-01-04T10:00:12+01:00") + rows[3..].join("\n"),
      "\u{feff}" + three_rewordings().replace("\n", "\r\n"),
    )
  )
  expect_three_rewordings(tab)
}

fn heading(tab: BrowserTab) -> Text { tab.texts(css(".masthead .eyebrow")).join("") }

const first_month = "Wherry docs · 28 days of made-up searches"

test "the heading names the file and its dates, and the log survives a reload" {
  tab = open_tab("/")
  load(tab, three_rewordings(), name: "Docs Jan.csv")
  tab.reload()
  wait(1s)
  expect_three_rewordings(tab)
  expect heading(tab) == "Docs Jan.csv · 2027-01-04"
  load(tab, three_rewordings() + "bob,2027-01-31T09:00:00Z,back,,,,")
  tab.reload()
  wait(1s)
  expect heading(tab) == "log.csv · 2027-01-04 to 2027-01-31"
}

test "the page says that it's working, and never shows the month in place of a kept log" {
  tab = open_tab("/")
  choose_files(tab, three_rewordings())
  tab.click("Load")
  expect tab.is_visible("Reading your log…")
  wait(1s)
  expect_three_rewordings(tab)
  expect not tab.is_visible("Reading your log…")
  tab.reload()
  expect tab.texts(css("main")) == ["Reading the log…"]
  wait(1s)
  expect_three_rewordings(tab)
}

test "the bad rows are named, and their visitors are left out" {
  tab = open_loaded(with_bad_rows())
  expect tab.texts(css("#rows-used [role=status]")) == ["9 rows were used, and 5 left out."]
  expect tab.texts(css("#rows-used li")) == [
    "Line 13 has an unreadable time, “yesterday”.",
    "Line 14 has no visitor.",
    "Line 15 is a click with no earlier search.",
  ]
  expect findings(tab) == ["rollback → revert Leads to Reverting. 3 visitors"]
  expect figures(tab) == ["0", "3", "0", "0", "0"]
}

test "only the first ten bad rows are named" {
  tab = open_loaded(
    three_rewordings() + "eve,2027-01-04T09:00:00Z,click,,,/keys,\n" + "x\n".repeat(11)
  )
  expect tab.texts(css("#rows-used li")).map(it => it.split(' ').list()[1].to_int() else 0)
    == [11, 12, 13, 14, 15, 16, 17, 18, 19, 20]
  expect tab.has_text(css("#rows-used"), "Those are the first 10 of 12 bad rows.")
}

fn refusal_of(tab: BrowserTab, log: [u8], pages: Str = five_pages) -> List<Text> {
  load(tab, log, pages: pages, name: "other.csv")
  reason = tab.texts(css(".load-log [role=alert]"))
  tab.click("Cancel")
  reason
}

test "refused files change nothing, and forgetting the log brings back what was set aside" {
  set_time_limit(120s)
  tab = open_tab("/")
  tab.click("Search the docs yourself")
  tab.type("Search the docs", "zap")
  tab.click("Leave the site")
  before = (tab.texts(css(".lede")), findings(tab))
  expect before.0[0].ends_with("1,192 attempts by 607 visitors.")

  load(tab, three_rewordings())
  expect not tab.is_visible("Search the docs yourself")
  expect refusal_of(tab, "visitor,time,event,query,page\nann,2027-01-04T09:00:00Z,search,a,")
    == ["The log has no “results” column. Nothing was changed."]
  expect refusal_of(tab, header) == ["The log has no searches. Nothing was changed."]
  expect refusal_of(tab, with_bad_rows(), pages: five_pages + "\n/keys,More keys,,")
    == ["Line 7 of the pages file lists /keys a second time. Nothing was changed."]
  expect refusal_of(tab, concat([header, [0xe9]]))
    == ["The log couldn't be read as UTF-8 text. Save it as “CSV UTF-8”. Nothing was changed."]
  for _ in 0..2 {
    expect_three_rewordings(tab)
    expect heading(tab) == "log.csv · 2027-01-04"
    tab.reload()
    wait(1s)
  }

  tab.click("Forget my log")
  for _ in 0..2 {
    expect heading(tab) == first_month
    expect (tab.texts(css(".lede")), findings(tab)) == before
    expect tab.is_visible("Search the docs yourself") and not tab.is_visible("Forget my log")
    tab.reload()
    wait(1s)
  }

  expect tab.stored_file("own-log") is none
}

test "loading and forgetting both clear the picks, and a refusal doesn't" {
  tab = open_tab("/?phrase=cron&version=3.0&outcome=reworded&page=schedules")
  load(tab, three_rewordings())
  expect tab.address() == "/"
  tab.click("Reverting 3")
  _ = refusal_of(tab, header)
  expect tab.address() == "/?page=%2Fundo"
  tab.click("Forget my log")
  expect tab.address() == "/"
}

test "a log that the browser can't keep is shown anyway, and the one before it doesn't come back" {
  tab = open_tab("/")
  load(tab, with_bad_rows())
  expect tab.count(css(".alert")) == 0
  tab.set_storage_full(true)
  load(tab, three_rewordings())
  expect_three_rewordings(tab)
  expect tab.texts(css(".alert"))
    == ["This browser couldn't keep your log, so it will be gone after a reload."]
  tab.reload()
  wait(1s)
  expect heading(tab) == first_month
}

test "a kept log that's been damaged can be forgotten" {
  tab = open_tab("/")
  tab.store_file("own-log", each("\{", `{"name":"log.csv","log":"","pages":""}`).bytes)
  tab.reload()
  wait(1s)
  expect heading(tab) == first_month
  expect tab.texts(css(".alert"))
    == ["The log that this browser kept couldn't be opened. Load it again, or forget it."]
  tab.click("Forget my log")
  expect tab.count(css(".alert")) == 0 and tab.stored_file("own-log") is none
}

test "a stack trace that two visitors pasted loads, survives a reload and can be forgotten" {
  set_time_limit(120s)
  lines =
    List.filled_by(each(300, 3000), n => "Error: file package/module{n}.py line {n} in module")
  pages =
    pages_of(["/err,Errors,error errors file files line lines module modules package packages"])

  tab = open_tab("/")
  load(tab, header + searching(3, ["terraform"]) + searching(2, [lines.join(" ")]), pages: pages)
  for _ in 0..2 {
    expect figures(tab) == ["0", "0", "0", "5", "0"]
    expect findings(tab) == ["terraform 3 visitors"]
    tab.reload()
    wait(1s)
  }

  tab.click("Forget my log")
  expect heading(tab) == first_month and figures(tab) == ["581", "220", "25", "345", "20"]
}

// The browser has a log, and a note that some tab is working on it.
fn open_during_work() -> BrowserTab {
  tab = open_tab("/")
  load(tab, three_rewordings())
  tab.store(:local, "showing-own-log", "true")
  tab.reload()
  wait(1s)
  expect heading(tab) == first_month
  expect tab.texts(css(".alert"))
    == ["Your log couldn't be shown last time, so it's been set aside. Try again, or forget it."]
  tab
}

test "a log that the page never finished showing is set aside, and can be forgotten" {
  tab = open_during_work()
  tab.click("Forget my log")
  for _ in 0..2 {
    expect tab.count(css(".alert")) == 0 and tab.stored_file("own-log") is none
    tab.reload()
    wait(1s)
  }
}

test "it comes back when the reader tries again, or when another tab turns out to have finished" {
  tab = open_during_work()
  if each(true, false) {
    tab.click("Try again")
  } else {
    tab.store(:local, "showing-own-log", "false")
  }

  for _ in 0..2 {
    wait(1s)
    expect_three_rewordings(tab)
    expect tab.count(css(".alert")) == 0
    tab.reload()
  }
}

test "a log isn't set aside by a reload or a second tab, whenever they come" {
  first = open_loaded(three_rewordings())
  first.reload()
  wait(each(0ms, 50ms, 100ms, 150ms, 200ms, 250ms))
  tab = if each(true, false) { open_tab("/") } else { first }
  if tab == first { tab.reload() }
  wait(1s)
  for it in [first, tab] { expect_three_rewordings(it) }
}

test "two tabs that load at once end with the same log, and forget it together" {
  (first, second) = (open_tab("/"), open_tab("/"))
  choose_files(first, three_rewordings(), name: "first.csv")
  choose_files(second, with_bad_rows(), name: "second.csv")
  for tab in [first, second] { tab.click("Load") }
  wait(1s)
  expect heading(first) == heading(second) and heading(first) != first_month
  second.click("Forget my log")
  wait(1s)
  expect heading(first) == first_month and heading(second) == first_month
}

test "the sheet of rules doesn't offer to change what's set aside" {
  tab = open_tab("/")
  tab.click("Rules and data")
  expect tab.is_visible("Make up another month")
  tab.click("Done")
  load(tab, three_rewordings())
  tab.click("Rules and data")
  expect not tab.is_visible("Make up another month")
}

// What each list has, for all versions and then for each.
fn lists(tab: BrowserTab) -> List<List<Text>> {
  buttons: List<Str> = ["All versions", "Version 2.8", "Version 3.0", "Version 3.1"]
  buttons.map(button => {
    tab.click(button)
    tab.texts(css(".findings section"))
  })
}

test "the example is the first month, and loads to the same figures and lists" {
  set_time_limit(120s)
  tab = open_tab("/")
  (lede, before) = (tab.texts(css(".lede")), lists(tab))
  tab.click("Load my log")
  tab.click("Download an example")
  tab.click("Cancel")
  files = tab.downloads()
  expect files.map(file => file.name) == ["example-log.csv", "example-pages.csv"]

  load(tab, files[0].body, pages: files[1].text(), name: files[0].name)
  expect heading(tab) == "example-log.csv · 2026-11-02 to 2026-11-29"
  expect tab.has_text(css("#rows-used"), "rows were used, and 0 left out.")
  expect tab.texts(css(".lede")) == lede
  expect tab.texts(css(".lede b")) == ["3,250 searches", "1,191 attempts"]
  expect lede[0].ends_with("by 606 visitors.")
  expect figures(tab) == ["581", "220", "25", "345", "20"]
  expect lists(tab) == before
}
