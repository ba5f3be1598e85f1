import test_tabs { BrowserTab, css, open_tab }
import ../loaded_page { figures, load, open_loaded }
import ../loading/helpers { five_pages, header, rewording, three_rewordings, with_bad_rows }

with test_tabs

fn expect_three_rewordings(tab: BrowserTab) {
  expect tab.texts(css("#rows-used")) == ["9 rows were used, and 0 left out."]
  expect tab.texts(css(".lede"))
    == ["6 searches, 0 of them half-typed, joined into 3 attempts by 3 visitors."]
  expect tab.texts(css(".finding")) == ["rollback → revert Leads to Reverting. 3 visitors"]
  expect tab.count(css(".versions")) == 0
  expect tab.texts(css("tbody td:nth-child(5)")) == ["ann", "bob", "cy"]
}

test "three visitors' rewording is a synonym, however the log is written" {
  rows = three_rewordings().lines()[1..].map(row => "{row}")
  tab = open_loaded(
    each(
      three_rewordings(),
      header + rows.reversed().join("\n"),
      header + rewording("ann", click_at: "2027-01-04T10:00:12+01:00") + rows[3..].join("\n"),
      "\u{feff}" + three_rewordings().replace("\n", "\r\n"),
    )
  )
  expect_three_rewordings(tab)
}
