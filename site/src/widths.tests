// The page on a phone, and at every width above that.
import test_tabs { css }
import ./loading/csv_helpers { header, searching }
import ./page_helpers { load, open_with, small_log }

with test_tabs

test "the page fits a phone" {
  set_time_limit(120s)
  tab = test_tabs.open_tab("/?phrase=undo%20deploy")
  tab.resize(360, 740)
  expect not tab.overflows_horizontally(css("html"))
}

test "the outcomes' cards aren't cut off on a phone, and hold their names on a tablet" {
  tab = open_with(small_log())
  tab.resize(each(360, 800), 740)
  expect not tab.overflows_horizontally(css(".outcomes, .outcome"))
}

test "at any width from 360 up, each card shows whole and holds its contents" {
  set_time_limit(120s)
  tab = test_tabs.open_tab("/")

  // Each layout is tightest just above the width at which it starts, which is in whole rems.
  for width in [360].list() + List.filled_by(62, i => 16 * (23 + i) + 1) {
    tab.resize(width, 740)
    expect not tab.overflows_horizontally(css("html, .outcomes, .outcome, .outcome > *, .panel"))
    cards = tab.bounding_boxes(css(".outcome, .panel"))
    expect cards.size == 10
    for i, card in cards {
      expect card.x >= 0.0 and card.x + card.width <= F64(width)
      expect not cards[..i].any(other => other.overlaps(card))
    }
  }
}

test "a log with long names and a dozen versions fits a phone" {
  set_time_limit(120s)
  long = "w".repeat(200)
  var log = header
    + searching(3, [long], opens: "/{long}", results: "/a /b /c /{long}")
    + "{long},{long},back,,,,\n"
  for minor in 0..12 { log.add(searching(3, ["x{long}"], version: "2.{minor}")) }
  tab = open_with([])
  tab.resize(360, 740)
  load(tab, log, name: "{long}.csv")
  expect not tab.overflows_horizontally(css("html"))
  tab.click(css("#buried .finding"))
  tab.click(css("[aria-label='Where they ended'] .stop:first-child"))
  expect not tab.overflows_horizontally(css("html"))
  expect not tab.overflows_horizontally(css("#flow"))
  tab.click("Load my log")
  expect not tab.overflows_horizontally(css(".load-log"))
}
