import test_tabs { BrowserTab, css }
import ./analysis/attempts { Outcome }
import ./analysis/helpers { visits }
import ./page_helpers { open_with, small_log }

with test_tabs

fn column(tab: BrowserTab, title: Str) -> List<Text> {
  tab.texts(css("[aria-label='{title}'] .stop"))
}

test "the figures at the top account for every search and attempt" {
  tab = open_with(small_log())
  expect tab.texts(css(".lede"))
    == ["21 searches, 2 of them half-typed, joined into 14 attempts by 13 visitors."]
  expect tab.texts(css(".figure")) == ["3 21%", "4 29%", "1 7%", "5 36%", "1 7%"]
  expect tab.texts(css(".versions small")) == ["43% fail", "50% fail", "100% fail", "13% fail"]
}

test "the flow starts with the attempts that went wrong at first" {
  tab = open_with(small_log())
  expect tab.texts(css("#flow h2")) == ["10 attempts that went wrong at first"]
  expect column(tab, "First phrase") == ["cron 4", "timeout 2", "terraform 4"]
  expect column(tab, "Second") == ["schedule 3", "limits 1", "pulumi 2"]
  expect column(tab, "Where they ended")
    == ["Scheduled jobs 3", "Limits and quotas 1", "Looked, then gave up 1", "Opened nothing 5"]
  expect tab.count(css(".ribbon[data-outcome=reworded]")) == 2
  expect tab.count(css(".ribbon[data-outcome=nothing]")) == 3
}

test "each bar is 14 pixels high for each attempt in it" {
  tab = open_with(small_log())
  expect tab.attribute(css("[aria-label=Second] .stop:first-child .bar"), "style")
    == "height: 42px;"
}

test "clicking a phrase, a version and an outcome narrows the flow each time" {
  tab = open_with(small_log())
  tab.click("timeout 2")
  expect column(tab, "Where they ended") == ["Limits and quotas 3", "Looked, then gave up 1"]
  expect tab.texts(css(".figure")) == ["2 50%", "1 25%", "1 25%", "0 0%", "0 0%"]
  expect tab.texts(css(".versions small")) == ["25% fail", "0% fail", "no attempts", "33% fail"]
  tab.click("Version 3.1")
  expect column(tab, "Where they ended") == ["Limits and quotas 2", "Looked, then gave up 1"]
  tab.click("Looked, then gave up")
  expect tab.texts(css("#flow h2"))
    == ["1 attempt on 3.1 that tried “timeout” and looked at pages but gave up"]
  expect column(tab, "First phrase") == ["timeout 1"]
}

test "clicking a page shows every way that people reached it" {
  tab = open_with(small_log())
  tab.click("Scheduled jobs 3")
  expect column(tab, "First phrase") == ["cron 3", "schedule 1"]
  tab.click("Scheduled jobs 4")
  expect tab.address() == "/"
}

test "a phrase lists its spellings" {
  tab = open_with(small_log(), address: "/?phrase=cron")
  expect tab.texts(css(".spelling")) == ["cron ×3", "Cron? ×1"]
}

test "pointing at a phrase lights just the ribbons that pass through it" {
  tab = open_with(small_log())
  tab.hover("pulumi 2")
  expect tab.count(css(".ribbon.lit")) == 1
  tab.hover("Opened nothing 5")
  expect tab.count(css(".ribbon.lit")) == 3
}

test "rare phrases can be named" {
  tab = test_tabs.open_tab("/")
  expect tab.count(css(".stop", text: "Other phrases 4")) == 1
  tab.click("Other phrases 4")
  expect tab.is_checked("Name the rare phrases too")
  expect not tab.has_text(css(".diagram"), "Other phrases")
}

test "an empty log draws an empty page" {
  tab = open_with([])
  expect tab.texts(css(".figure")) == List.filled(5, "0 0%")
  expect tab.count(css(".stop")) == 0
}

test "no run of clicks and keys breaks the page" {
  set_time_limit(120s)
  open_with(small_log()).run_random_steps(150)
}

test "the page fits a phone" {
  set_time_limit(120s)
  tab = test_tabs.open_tab("/?phrase=undo%20deploy")
  tab.resize(360, 740)
  expect not tab.overflows_horizontally(css("html"))
}

test "the outcomes' cards aren't cut off on a phone, and hold their names on a tablet" {
  tab = open_with(small_log())
  tab.resize(each(360, 800), 740)
  expect not tab.overflows_horizontally(css(".outcomes, .outcome"))
}

test "at any width from 360 up, each card shows whole and holds its contents" {
  set_time_limit(120s)
  tab = test_tabs.open_tab("/")

  // Each layout is tightest just above the width at which it starts, which is in whole rems.
  for width in [360].list() + List.filled_by(62, i => 16 * (23 + i) + 1) {
    tab.resize(width, 740)
    expect not tab.overflows_horizontally(css("html, .outcomes, .outcome, .outcome > *, .panel"))
    cards = tab.bounding_boxes(css(".outcome, .panel"))
    expect cards.size == 10
    for i, card in cards {
      expect card.x >= 0.0 and card.x + card.width <= F64(width)
      expect not cards[..i].any(other => other.overlaps(card))
    }
  }
}

test "a phrase is followed wherever it came in an attempt" {
  tab = open_with(small_log())
  tab.click("schedule 3")
  expect column(tab, "First phrase") == ["cron 3", "schedule 1"]
}

test "the flow's endings pick their outcomes" {
  tab = open_with(small_log())
  tab.click("Opened nothing 5")
  expect tab.address() == "/?outcome=nothing"
  tab.click("Stopped typing")
  tab.click("Half a phrase 1")
  expect tab.address() == "/"
}

test "a meter shows its outcome's share" {
  tab = open_with(small_log())
  expect tab.attribute(css(".outcome[data-outcome=nothing] .meter span"), "style") == "width: 36%;"
}

// What a screen reader says of a button after its name.
fn description(tab: BrowserTab, button: Str) -> List<Text> {
  id = tab.attribute(button, "aria-describedby") else return []
  tab.texts(css("#{id}"))
}

test "a screen reader gets the figures on the outcome and version buttons" {
  expect description(test_tabs.open_tab("/"), "Opened nothing") == ["345 29%"]

  tab = open_with(small_log())
  outcomes = Outcome.all.flat_map(outcome => description(tab, outcome.label))
  expect outcomes == ["3 21%", "4 29%", "1 7%", "5 36%", "1 7%"]
  versions: List<Str> = ["All versions", "Version 2.8", "Version 3.0", "Version 3.1"]
  expect versions.flat_map(it => description(tab, it))
    == ["43% fail", "50% fail", "100% fail", "13% fail"]
  tab.click("timeout 2")
  expect versions.flat_map(it => description(tab, it))
    == ["25% fail", "0% fail", "no attempts", "33% fail"]
}

test "the phrase finder says how many attempts tried each phrase" {
  tab = open_with(small_log())
  tab.type("Find a phrase", "m")
  expect tab.texts(css("[role=option]")) == ["terraform 4", "timeout 4", "pulumi 2", "limits 1"]
}

test "the phrase finder finds a phrase by any way that it was typed" {
  typed = each("how to undo a deploy", "undo depoly", "Undo deploys?")
  tab = open_with(visits([1, 2], ["undo deploy"]) + visits([3], [typed]) + visits([4], ["cron"]))
  tab.type("Find a phrase", typed)
  expect tab.texts(css("[role=option]")) == ["undo deploy 3"]
}

test "a visit that was saved before logs could be loaded still opens" {
  tab = open_with([])
  tab.store(
    :local,
    "own-searches",
    `[{"visitor":901,"at":"2026-12-01T09:00:00.000Z","version":"v2_8","text":"logs","results":["logs"],"clicks":[{"doc":"logs","back_after":75000}]}]`,
  )
  tab.visit("/?page=logs&version=2.8")
  expect tab.texts(css("tbody td"))[..5] == ["logs", "Settled on Reading logs", "1", "2.8", "901"]
}
