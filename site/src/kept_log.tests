// How my_log.stet keeps a log, opens it again and sets it aside. test/hard_logs.py has the faults
// that a page test can't make.
import test_tabs { BrowserTab, css, open_tab, wait }
import ./loading/csv_helpers { header, pages_of, searching, three_rewordings, with_bad_rows }
import ./page_helpers {
  choose_files, expect_three_rewordings, figures, findings, first_month, heading, load, open_loaded,
}

with test_tabs

test "the heading names the file and its dates, and the log survives a reload" {
  tab = open_tab("/")
  load(tab, three_rewordings(), name: "Docs Jan.csv")
  tab.reload()
  wait(1s)
  expect_three_rewordings(tab)
  expect heading(tab) == "Docs Jan.csv · 2027-01-04"
  load(tab, three_rewordings() + "bob,2027-01-31T09:00:00Z,back,,,,")
  tab.reload()
  wait(1s)
  expect heading(tab) == "log.csv · 2027-01-04 to 2027-01-31"
}

test "the page says that it's working, and never shows the month in place of a kept log" {
  tab = open_tab("/")
  choose_files(tab, three_rewordings())
  tab.click("Load")
  expect tab.is_visible("Reading your log…")
  wait(1s)
  expect_three_rewordings(tab)
  expect not tab.is_visible("Reading your log…")
  tab.reload()
  expect tab.texts(css("main")) == ["Reading the log…"]
  wait(1s)
  expect_three_rewordings(tab)
}

test "a log that the browser can't keep is shown anyway, and the one before it doesn't come back" {
  tab = open_tab("/")
  load(tab, with_bad_rows())
  expect tab.count(css(".alert")) == 0
  tab.set_storage_full(true)
  load(tab, three_rewordings())
  expect_three_rewordings(tab)
  expect tab.texts(css(".alert"))
    == ["This browser couldn't keep your log, so it will be gone after a reload."]
  tab.reload()
  wait(1s)
  expect heading(tab) == first_month
}

test "a kept log that's been damaged can be forgotten" {
  tab = open_tab("/")
  tab.store_file("own-log", each("\{", `{"name":"log.csv","log":"","pages":""}`).bytes)
  tab.reload()
  wait(1s)
  expect heading(tab) == first_month
  expect tab.texts(css(".alert"))
    == ["The log that this browser kept couldn't be opened. Load it again, or forget it."]
  tab.click("Forget my log")
  expect tab.count(css(".alert")) == 0 and tab.stored_file("own-log") is none
}

test "a stack trace that two visitors pasted loads, survives a reload and can be forgotten" {
  set_time_limit(120s)
  lines =
    List.filled_by(each(300, 3000), n => "Error: file package/module{n}.py line {n} in module")
  pages =
    pages_of(["/err,Errors,error errors file files line lines module modules package packages"])

  tab = open_tab("/")
  load(tab, header + searching(3, ["terraform"]) + searching(2, [lines.join(" ")]), pages: pages)
  for _ in 0..2 {
    expect figures(tab) == ["0", "0", "0", "5", "0"]
    expect findings(tab) == ["terraform 3 visitors"]
    tab.reload()
    wait(1s)
  }

  tab.click("Forget my log")
  expect heading(tab) == first_month and figures(tab) == ["581", "220", "25", "345", "20"]
}

// The browser has a log, and a note that some tab is working on it.
fn open_during_work() -> BrowserTab {
  tab = open_tab("/")
  load(tab, three_rewordings())
  tab.store(:local, "showing-own-log", "true")
  tab.reload()
  wait(1s)
  expect heading(tab) == first_month
  expect tab.texts(css(".alert"))
    == ["Your log couldn't be shown last time, so it's been set aside. Try again, or forget it."]
  tab
}

test "a log that the page never finished showing is set aside, and can be forgotten" {
  tab = open_during_work()
  tab.click("Forget my log")
  for _ in 0..2 {
    expect tab.count(css(".alert")) == 0 and tab.stored_file("own-log") is none
    tab.reload()
    wait(1s)
  }
}

test "it comes back when the reader tries again, or when another tab turns out to have finished" {
  tab = open_during_work()
  if each(true, false) {
    tab.click("Try again")
  } else {
    tab.store(:local, "showing-own-log", "false")
  }

  for _ in 0..2 {
    wait(1s)
    expect_three_rewordings(tab)
    expect tab.count(css(".alert")) == 0
    tab.reload()
  }
}

test "a log isn't set aside by a reload or a second tab, whenever they come" {
  first = open_loaded(three_rewordings())
  first.reload()
  wait(each(0ms, 50ms, 100ms, 150ms, 200ms, 250ms))
  tab = if each(true, false) { open_tab("/") } else { first }
  if tab == first { tab.reload() }
  wait(1s)
  for it in [first, tab] { expect_three_rewordings(it) }
}

test "two tabs that load at once end with the same log, and forget it together" {
  (first, second) = (open_tab("/"), open_tab("/"))
  choose_files(first, three_rewordings(), name: "first.csv")
  choose_files(second, with_bad_rows(), name: "second.csv")
  for tab in [first, second] { tab.click("Load") }
  wait(1s)
  expect heading(first) == heading(second) and heading(first) != first_month
  second.click("Forget my log")
  wait(1s)
  expect heading(first) == first_month and heading(second) == first_month
}
