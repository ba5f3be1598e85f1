import test_tabs { BrowserTab, css, open_tab, wait }
import ../loading/csv_helpers { five_pages, header, rewording, three_rewordings, with_bad_rows }
import ../page_helpers {
  expect_three_rewordings, figures, findings, first_month, heading, load, open_loaded,
}

with test_tabs

test "three visitors' rewording is a synonym, however the log is written" {
  rows = three_rewordings().lines()[1..].map(row => "{row}")
  tab = open_loaded(
    each(
      three_rewordings(),
      header + rows.reversed().join("\n"),
      header + rewording("ann", click_at: "2027-01-04T10:00:12+01:00") + rows[3..].join("\n"),
      "\u{feff}" + three_rewordings().replace("\n", "\r\n"),
    )
  )
  expect_three_rewordings(tab)
}

const readme: [u8] = embed "../../../README.md"

test "README.md's example runs as shown" {
  blocks = readme.utf8_lossy().split_text("```csv\n").list()[1..].map(it => "{it.cut('`').0}")
  tab = open_loaded(blocks[0], pages: blocks[1])
  expect tab.texts(css("#rows-used")) == ["9 rows were used, and 0 left out."]
  expect figures(tab) == ["0", "3", "0", "0", "0"]
  expect findings(tab) == ["rollback → revert Leads to Reverting. 3 visitors"]
  tab.click("Copy as synonyms.txt")
  expect tab.copied() == "rollback => rollback, revert\n"
}

test "the bad rows are named, and their visitors are left out" {
  tab = open_loaded(with_bad_rows())
  expect tab.texts(css("#rows-used [role=status]")) == ["9 rows were used, and 5 left out."]
  expect tab.texts(css("#rows-used li")) == [
    "Line 13 has an unreadable time, “yesterday”.",
    "Line 14 has no visitor.",
    "Line 15 is a click with no earlier search.",
  ]
  expect findings(tab) == ["rollback → revert Leads to Reverting. 3 visitors"]
  expect figures(tab) == ["0", "3", "0", "0", "0"]
}

test "only the first ten bad rows are named" {
  tab = open_loaded(
    three_rewordings() + "eve,2027-01-04T09:00:00Z,click,,,/keys,\n" + "x\n".repeat(11)
  )
  expect tab.texts(css("#rows-used li")).map(it => it.split(' ').list()[1].to_int() else 0)
    == [11, 12, 13, 14, 15, 16, 17, 18, 19, 20]
  expect tab.has_text(css("#rows-used"), "Those are the first 10 of 12 bad rows.")
}

fn refusal_of(tab: BrowserTab, log: [u8], pages: Str = five_pages) -> List<Text> {
  load(tab, log, pages: pages, name: "other.csv")
  reason = tab.texts(css(".load-log [role=alert]"))
  tab.click("Cancel")
  reason
}

test "refused files change nothing, and forgetting the log brings back what was set aside" {
  set_time_limit(120s)
  tab = open_tab("/")
  tab.click("Search the docs yourself")
  tab.type("Search the docs", "zap")
  tab.click("Leave the site")
  before = (tab.texts(css(".lede")), findings(tab))
  expect before.0[0].ends_with("1,192 attempts by 607 visitors.")

  load(tab, three_rewordings())
  expect not tab.is_visible("Search the docs yourself")
  expect refusal_of(tab, "visitor,time,event,query,page\nann,2027-01-04T09:00:00Z,search,a,")
    == ["The log has no “results” column. Nothing was changed."]
  expect refusal_of(tab, header) == ["The log has no searches. Nothing was changed."]
  expect refusal_of(tab, with_bad_rows(), pages: five_pages + "\n/keys,More keys,,")
    == ["Line 7 of the pages file lists /keys a second time. Nothing was changed."]
  expect refusal_of(tab, concat([header, [0xe9]]))
    == ["The log couldn't be read as UTF-8 text. Save it as “CSV UTF-8”. Nothing was changed."]
  for _ in 0..2 {
    expect_three_rewordings(tab)
    expect heading(tab) == "log.csv · 2027-01-04"
    tab.reload()
    wait(1s)
  }

  tab.click("Forget my log")
  for _ in 0..2 {
    expect heading(tab) == first_month
    expect (tab.texts(css(".lede")), findings(tab)) == before
    expect tab.is_visible("Search the docs yourself") and not tab.is_visible("Forget my log")
    tab.reload()
    wait(1s)
  }

  expect tab.stored_file("own-log") is none
}

test "loading and forgetting both clear the picks, and a refusal doesn't" {
  tab = open_tab("/?phrase=cron&version=3.0&outcome=reworded&page=schedules")
  load(tab, three_rewordings())
  expect tab.address() == "/"
  tab.click("Reverting 3")
  _ = refusal_of(tab, header)
  expect tab.address() == "/?page=%2Fundo"
  tab.click("Forget my log")
  expect tab.address() == "/"
}

test "the sheet of rules doesn't offer to change what's set aside" {
  tab = open_tab("/")
  tab.click("Rules and data")
  expect tab.is_visible("Make up another month")
  tab.click("Done")
  load(tab, three_rewordings())
  tab.click("Rules and data")
  expect not tab.is_visible("Make up another month")
}

// What each list has, for all versions and then for each.
fn lists(tab: BrowserTab) -> List<List<Text>> {
  buttons: List<Str> = ["All versions", "Version 2.8", "Version 3.0", "Version 3.1"]
  buttons.map(button => {
    tab.click(button)
    tab.texts(css(".findings section"))
  })
}

test "the example is the first month, and loads to the same figures and lists" {
  set_time_limit(120s)
  tab = open_tab("/")
  (lede, before) = (tab.texts(css(".lede")), lists(tab))
  tab.click("Load my log")
  tab.click("Download an example")
  tab.click("Cancel")
  files = tab.downloads()
  expect files.map(file => file.name) == ["example-log.csv", "example-pages.csv"]

  load(tab, files[0].body, pages: files[1].text(), name: files[0].name)
  expect heading(tab) == "example-log.csv · 2026-11-02 to 2026-11-29"
  expect tab.has_text(css("#rows-used"), "rows were used, and 0 left out.")
  expect tab.texts(css(".lede")) == lede
  expect tab.texts(css(".lede b")) == ["3,250 searches", "1,191 attempts"]
  expect lede[0].ends_with("by 606 visitors.")
  expect figures(tab) == ["581", "220", "25", "345", "20"]
  expect lists(tab) == before
}
