import test_tabs { css, open_tab }
import ./analysis/helpers { visits }
import ./page_helpers { open_with }

with test_tabs

test "a pick goes in the address, and Back or a second click undoes it" {
  tab = open_tab("/")
  overview = tab.texts(css("#flow h2"))
  tab.click("Version 3.0")
  tab.click("Opened nothing")
  expect tab.address() == "/?version=3.0&outcome=nothing"
  tab.click("Opened nothing")
  expect tab.address() == "/?version=3.0"
  for _ in 0..3 { tab.back() }
  expect tab.texts(css("#flow h2")) == overview
}

// A test's tab can't load the page from a folder, but a file's name is kept in the same way.
test "a pick changes only the query, so the page works wherever it's served from" {
  tab = open_tab(each("/index.html", "/index.html?page=x#flow"))
  tab.click("Version 3.0")
  expect tab.address() == "/index.html?version=3.0"
  tab.click("All versions")
  expect tab.address() == "/index.html"
}

test "a phrase is found by part of a word, and survives a reload" {
  tab = open_tab("/?outcome=first_try")
  tab.type("Find a phrase", "UNDO d")
  tab.press("enter")
  tab.reload()
  expect tab.address() == "/?phrase=undo%20deploy"
  tab.click("Remove “undo deploy”")
  expect tab.address() == "/"
}

test "a page and a failure are never picked together" {
  tab = open_tab("/?page=rollback")
  tab.click("Found by rewording")
  expect tab.address() == "/?outcome=reworded&page=rollback"
  tab.click("Opened nothing")
  expect tab.address() == "/?outcome=nothing"
}

test "an address that makes no sense is harmless" {
  tab = open_tab("/?phrase=zebra&version=9&outcome=x&page=y")
  expect tab.texts(css("#flow h2")) == ["0 attempts that tried “zebra”"]
  tab.click("Show everything")
  expect tab.count(css(".stop")) > 20
}

test "however long a picked phrase is, a reload keeps it and asks the host for a short address" {
  phrase = each("trace", "語").repeat(each(1, 100, 200, 400, 3000))
  tab = open_with(visits([1, 2, 3], [phrase]) + visits([4], ["cron"]))
  tab.click(css(".finding"))
  tab.click("Opened nothing")
  expect tab.address().cut('#').0.size < 2000
  tab.reload()
  expect tab.texts(css(".pick")) == ["“{phrase}”", "Opened nothing"]
  tab.click("Remove Opened nothing")
  tab.click(css(".pick"))
  expect tab.address() == "/" and tab.count(css(".pick")) == 0
  tab.back()
  expect tab.texts(css(".pick")) == ["“{phrase}”"]
}
