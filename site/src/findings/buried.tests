import ../sample/wherry { wherry_docs }
import ../analysis/attempts { attempts_in }
import ../analysis/helpers { returns, stays, visits }
import ../analysis/searches { Search }

fn buried(log: [Search]) -> List<Text> {
  buried_pages_in(attempts_in(log, wherry_docs, Settings {}), Settings {}).map(page => {
    ranks = page.ranks.map(rank => "{rank}").join("/")
    "{Str(page.burial.doc)} at {ranks} for {page.burial.phrase}: {page.visitors.size}, {page.gave_up} gave up"
  })
}

test "a page is buried from the fourth result on" {
  expect buried(visits([1, 2, 3], ["timeout"], clicks: stays(:notes_2_8))).is_empty()
  expect buried(visits([1, 2, 3], ["timeout"], clicks: stays(:cache_api)))
    == ["cache_api at 4 for timeout: 3, 0 gave up"]
}

test "those who scrolled and those who reworded both count, with each version's rank" {
  log = visits([1, 2], ["timeout"], clicks: stays(:limits))
    + visits([3], ["timeout", "limits"], clicks: stays(:limits), version: :v2_8)
    + visits([4, 5], ["timeout"])
    + visits([6], ["cron"])
  expect buried(log) == ["limits at 5/7 for timeout: 3, 2 gave up"]
}

test "it takes several visitors who stayed" {
  twice = visits([1, 2, 2], ["timeout"], clicks: stays(:limits))
  expect buried(twice + visits([3], ["timeout"], clicks: returns(:limits, 2s))).is_empty()
}

test "the ranking of half a word isn't held against a page" {
  expect buried(visits([1, 2, 3], ["timeo"], clicks: stays(:limits))).is_empty()
}

test "each spelling's rank is given, even if one attempt tried both" {
  var both = visits([3], ["time out", "timeout"], clicks: stays(:limits))
  both[0].results = ["notes_3_1", "errors", "ci", "limits"]
  both[1].results = ["notes_3_1", "errors", "ci", "roles", "limits"]
  expect buried(visits([1, 2], ["timeout"], clicks: stays(:limits)) + both)
    == ["limits at 4/5/7 for timeout: 3, 0 gave up"]
}

test "of two pages with as many visitors, the one that more gave up on is first" {
  log = visits([1, 2, 3], ["timeout"], clicks: stays(:limits))
    + visits([4, 5, 6], ["permission"], clicks: stays(:roles))
    + visits([7], ["permission"])
  expect buried(log)
    == ["roles at 7 for permission: 3, 1 gave up", "limits at 7 for timeout: 3, 0 gave up"]
}
