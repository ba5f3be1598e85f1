import test_tabs { BrowserTab, css, open_tab }
import ../analysis/helpers { visits }
import ../page_helpers { open_with, small_log }

with test_tabs

test "a meter shows its outcome's share" {
  tab = open_with(small_log())
  expect tab.attribute(css(".outcome[data-outcome=nothing] .meter span"), "style") == "width: 36%;"
}

// What a screen reader says of a button after its name.
fn description(tab: BrowserTab, button: Str) -> List<Text> {
  id = tab.attribute(button, "aria-describedby") else return []
  tab.texts(css("#{id}"))
}

test "a screen reader gets the figures on the outcome and version buttons" {
  expect description(open_tab("/"), "Opened nothing") == ["345 29%"]

  tab = open_with(small_log())
  outcomes = Outcome.all.flat_map(outcome => description(tab, outcome.label))
  expect outcomes == ["3 21%", "4 29%", "1 7%", "5 36%", "1 7%"]
  versions: List<Str> = ["All versions", "Version 2.8", "Version 3.0", "Version 3.1"]
  expect versions.flat_map(it => description(tab, it))
    == ["43% fail", "50% fail", "100% fail", "13% fail"]
  tab.click("timeout 2")
  expect versions.flat_map(it => description(tab, it))
    == ["25% fail", "0% fail", "no attempts", "33% fail"]
}

test "the phrase finder says how many attempts tried each phrase" {
  tab = open_with(small_log())
  tab.type("Find a phrase", "m")
  expect tab.texts(css("[role=option]")) == ["terraform 4", "timeout 4", "pulumi 2", "limits 1"]
}

test "the phrase finder finds a phrase by any way that it was typed" {
  typed = each("how to undo a deploy", "undo depoly", "Undo deploys?")
  tab = open_with(visits([1, 2], ["undo deploy"]) + visits([3], [typed]) + visits([4], ["cron"]))
  tab.type("Find a phrase", typed)
  expect tab.texts(css("[role=option]")) == ["undo deploy 3"]
}

test "the phrase finder says so if nobody searched for a word" {
  tab = open_tab("/")
  tab.type("Find a phrase", "zebra")
  expect tab.is_visible("Nobody searched for that.")
}

test "a phrase lists its spellings" {
  tab = open_with(small_log(), address: "/?phrase=cron")
  expect tab.texts(css(".spelling")) == ["cron ×3", "Cron? ×1"]
}
