// Small logs whose words are easy to misread, and what the page makes of them.
import test_tabs { BrowserTab, css }
import ./page_helpers { figures, findings, load, open_loaded }
import ./loading/csv_helpers { header, pages_of, searching }

with test_tabs

fn open_with_re_run(rows: Str) -> BrowserTab {
  pages = pages_of(["/undo,Reverting,Revert a release and re-run it", "/keys,Keys,Create a key"])
  open_loaded(header + rows, pages: pages)
}

test "“re” is half-typed, though a page says “re-run”" {
  tab = open_with_re_run(searching(3, ["re"], results: "/undo"))
  expect figures(tab) == ["0", "0", "0", "0", "3"]
  expect findings(tab).is_empty()
}

test "going on from “re” isn't a rewording" {
  tab = open_with_re_run(searching(3, ["re", "keys"], opens: "/keys"))
  expect figures(tab) == ["3", "0", "0", "0", "0"]
  expect findings(tab).is_empty()
}

test "“re” is read as a longer word of the page that it found" {
  tab = open_with_re_run(searching(3, ["rollback", "re"], opens: "/undo"))
  expect findings(tab) == ["rollback → reverting Leads to Reverting. 3 visitors"]
}

test "two letters are finished if they're in a title, or come after another word" {
  tab = open_loaded(
    header
      + searching(3, ["ci"], opens: "/c", results: "/1 /2 /3 /c")
      + searching(3, ["static ip"], opens: "/n", results: "/1 /2 /3 /n"),
    pages: pages_of(["/c,CI,Avoid circular steps", "/n,Networking,A static IP or IPv6"]),
  )
  expect findings(tab) == [
    "CI Result 4 for ci. 1 2 3 4 3 visitors",
    "Networking Result 4 for static ip. 1 2 3 4 3 visitors",
  ]
}

fn open_with_sign_up(rows: Str) -> BrowserTab {
  log = header + searching(15, ["sign up"], opens: "/up") + rows
  open_loaded(log, pages: pages_of(["/login,Login,", "/up,Sign up,"]))
}

test "“sign in” is finished, however many search “sign up”, and “sign” isn't" {
  tab = open_with_sign_up(searching(3, ["sign in", "login"], opens: "/login"))
  expect figures(tab) == ["15", "3", "0", "0", "0"]
  expect findings(tab) == ["sign → login Leads to Login. 3 visitors"]
  expect figures(open_with_sign_up(searching(3, ["sign"]))) == ["15", "0", "0", "0", "3"]
}

fn open_with_login(rows: Str) -> BrowserTab {
  pages = pages_of(["/login,Login,", "/out,Output,Each log is kept. Read your logs"])
  open_loaded(header + searching(15, ["login"], opens: "/login") + rows, pages: pages)
}

test "“logs” is finished, however many search “login”, and “log” isn't" {
  tab = open_with_login(searching(3, ["logs"], opens: "/out", results: "/1 /2 /3 /4 /out"))
  expect findings(tab) == ["Output Result 5 for log. 1 2 3 4 5 3 visitors"]
  expect figures(open_with_login(searching(3, ["log"]))) == ["15", "0", "0", "0", "3"]
}

test "“te” is “team” only once a search for that has returned the page, and is never “terraform”" {
  log = header + searching(10, ["terraform"]) + searching(3, ["permissions", "te"], opens: "/roles")
  pages = pages_of(["/roles,Roles,"])
  tab = open_loaded(log, pages: pages)
  expect figures(tab) == ["0", "3", "0", "10", "0"]
  expect findings(tab) == ["terraform 10 visitors"]
  expect tab.is_visible("permissions → te") and tab.texts(css("#synonyms footer p")).is_empty()

  load(tab, log + searching(3, ["team"], opens: "/roles"), pages: pages)
  expect findings(tab) == ["permissions → team Leads to Roles. 3 visitors", "terraform 10 visitors"]
}

test "a version number stays as it was typed, in the lists and in the copied file" {
  tab = open_loaded(
    header
      + searching(3, ["upgrade to 3.0"])
      + searching(3, ["upgrade 30"])
      + searching(3, ["ssl 1.2", "tls 1.3"], opens: "/t"),
    pages: pages_of(["/k,Kept,Kept for 30 days or 12 months", "/t,TLS,Supports TLS 1.3"]),
  )
  expect findings(tab).sorted() == [
    "ssl 1.2 → tls 1.3 Leads to TLS. 3 visitors",
    "upgrade 3.0 3 visitors",
    "upgrade 30 3 visitors",
  ]
  tab.click("Copy as synonyms.txt")
  expect tab.copied() == "ssl 1.2 => ssl 1.2, tls 1.3\n"
}

test "the loaded pages decide what's a title and what's half a word, and Wherry's don't" {
  tab = open_loaded(
    header + searching(3, ["rollback"]) + searching(3, ["work"]) + searching(3, ["reve"])
  )
  expect findings(tab) == ["rollback 3 visitors", "work 3 visitors"]
  expect figures(tab) == ["0", "0", "0", "6", "3"]
}

test "“roll back” is joined into “rollback” only if the page that it found has that" {
  (page, synonym) = each(
    ("/a", "undo → roll back Leads to Steps. 3 visitors"),
    ("/b", "undo → rollback Leads to Rollback. 3 visitors"),
  )
  log = header
    + searching(10, ["rollback"], opens: "/b")
    + searching(3, ["undo", "roll back"], opens: page)
  tab = open_loaded(log, pages: pages_of(["/a,Steps,Roll back a step", "/b,Rollback,"]))
  expect findings(tab) == [synonym]
}

test "“te” is a word of the page's text, or else the commonest that has returned the page" {
  (text, word) = each(("", "tenant"), ("Each team has one", "team"))
  log = header
    + searching(5, ["tenant"], opens: "/roles")
    + searching(3, ["team"], opens: "/roles")
    + searching(3, ["permissions", "te"], opens: "/roles")
  tab = open_loaded(log, pages: pages_of(["/roles,Roles,{text}"]))
  expect findings(tab) == ["permissions → {word} Leads to Roles. 3 visitors"]
}

test "a number with no dot may be half of a version, and one with a dot is whole" {
  pages = pages_of(["/p,Python,Needs Python 3.11"])
  log = header + searching(3, ["python 3"]) + searching(3, ["python 3.1"])
  tab = open_loaded(log, pages: pages)
  expect figures(tab) == ["0", "0", "0", "3", "3"]
  expect findings(tab) == ["python 3.1 3 visitors"]

  load(tab, header + searching(3, ["snake", "python 3"], opens: "/p"), pages: pages)
  expect findings(tab) == ["snake → python 3.11 Leads to Python. 3 visitors"]
}

test "“ip” is half of “ipv6”, and its rows say that it was never finished" {
  pages = pages_of(["/n,Networking,A static IP or IPv6"])
  tab = open_loaded(header + searching(3, ["ip"]), pages: pages)
  tab.click("Stopped typing")
  expect tab.texts(css("#flow h2")) == ["3 attempts that stopped while typing"]
  expect tab.texts(css(".trail")) == List.filled(3, "ip…")
  tab.click(css("tbody tr:first-child .trail"))
  expect tab.texts(css(".story .note")) == ["Never finished, so it isn't a failure."]
  tab.click("Close")

  load(tab, header + searching(3, ["address", "ip"], opens: "/n"), pages: pages)
  expect findings(tab) == ["address → ipv6 Leads to Networking. 3 visitors"]
}

test "finding a page from an empty box is a rewording, but not a change" {
  log = header + searching(3, ["rollback", ""], opens: "/keys")
  tab = open_loaded(log, pages: pages_of(["/keys,Keys,Create a key"]))
  expect figures(tab) == ["0", "3", "0", "0", "0"]
  expect tab.texts(css(".trail")) == List.filled(3, "rollback → (no words)")
  expect findings(tab).is_empty() and tab.texts(css("#synonyms footer p")).is_empty()
}
