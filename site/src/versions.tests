// The versions of a loaded log and of its pages, on the page.
import test_tabs { css }
import ./loading/csv_helpers { git_and_helm, header, searching }
import ./page_helpers { figures, findings, open_loaded, version_buttons }

with test_tabs

test "a shared title leads to both of its pages, and versions are in the order of their numbers" {
  tab = open_loaded(git_and_helm())
  expect findings(tab) == ["helm Helm is only in 2.10. 3 visitors"]
  expect version_buttons(tab) == ["All versions", "2.9", "2.10"]
  tab.click("Version 2.10")
  expect findings(tab).is_empty() and figures(tab)[3] == "3"
}

test "a subject names each page that has its title, and their versions" {
  tab = open_loaded(header + searching(3, ["git"], version: "3.0"))
  expect findings(tab)
    == ["git Git (/old/git) is only in 2.9. Git (/git) is only in 2.10. 3 visitors"]
  tab.click(css(".finding"))
  expect tab.texts(css(".verdict")) == [
    "The answer is in Git (/old/git), which not every version has.",
    "The answer is in Git (/git), which not every version has.",
  ]
}

test "a log with no versions has every page, and no buttons" {
  tab = open_loaded(git_and_helm().lines().map(line => "{line.cut_last(',').0}").join("\n"))
  expect figures(tab)[3] == "9"
  expect findings(tab).is_empty() and version_buttons(tab).is_empty()
}

test "no version is last, has every page, and can be picked and linked to" {
  tab = open_loaded(git_and_helm() + searching(3, ["helm"], version: ""))
  expect version_buttons(tab) == ["All versions", "2.9", "2.10", "No version"]
  tab.click("No version")
  tab.reload()
  test_tabs.wait(1s)
  expect tab.texts(css(".versions [aria-pressed=true] span")) == ["No version"]
  expect findings(tab).is_empty() and figures(tab)[3] == "3"
  tab.click(css("tbody tr:first-child .trail"))
  expect tab.is_visible("Visitor helm 1, with no version")
}

test "a subject lists the versions that have its page, though nobody searched them" {
  pages = "page,title,versions\n/helm,Helm,3.0 2.10 2.9"
  expect findings(open_loaded(header + searching(3, ["helm"], version: "2.8"), pages: pages))
    == ["helm Helm is only in 2.9, 2.10 and 3.0. 3 visitors"]
}
