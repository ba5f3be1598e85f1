import ../sample/wherry { WherryVersion, wherry_docs }
import ../analysis/attempts { attempts_in }
import ../analysis/docs { Version }
import ../analysis/helpers { crowd, returns, stays, visits }
import ../analysis/searches { Search }
import ./report { Evidence, report_on }
import ./synonyms_file { synonyms_file }

fn synonyms_for(log: [Search], settings: Settings = Settings {}) -> List<Synonym> {
  report_on(Evidence(attempts_in(log, wherry_docs, settings), wherry_docs), none, settings).synonyms
}

fn proposed(log: [Search], settings: Settings = Settings {}) -> List<Text> {
  synonyms_for(log, settings: settings)
    .map(it => "{it.change.from} > {it.change.to}: {it.visitors.size}, {it.gave_up} gave up")
}

fn cron(visitors: [Int]) -> List<Search> {
  visits(visitors, ["cron", "schedule"], clicks: stays(:schedules))
}

test "three visitors make a synonym, and two don't however often they come" {
  expect proposed(cron([1, 2, 3])) == ["cron > schedule: 3, 0 gave up"]
  expect proposed(cron([1, 2, 1, 2, 1])).is_empty()
  expect proposed(cron([1, 2, 3]), settings: Settings { several: 4 }).is_empty()
}

test "a change that ends in an immediate return doesn't count" {
  bounced = visits([3], ["cron", "schedule"], clicks: returns(:schedules, 3s))
  expect proposed(cron([1, 2]) + bounced).is_empty()
  expect proposed(cron([1, 2, 4]) + bounced) == ["cron > schedule: 3, 1 gave up"]
}

test "only the words that changed are the synonym" {
  log = visits([1, 2], ["undo deploy", "rollback deploy"], clicks: stays(:rollback))
    + visits([3], ["undo", "rollback"], clicks: stays(:rollback))
  synonyms = synonyms_for(log)
  expect synonyms.map(it => it.phrases) == [["undo deploy", "undo"]]
  expect synonyms_file(synonyms) == "undo => undo, rollback\n"
}

test "the same words that lead to different pages are different changes" {
  log = visits([1, 2], ["https", "domain"], clicks: stays(:domains))
    + visits([3], ["https", "domain"], clicks: stays(:certificates))
  expect proposed(log).is_empty()
}

test "each phrase that failed on the way is a change, and the best supported is first" {
  log = visits([1, 2, 3], ["timer", "cron", "schedule"], clicks: stays(:schedules)) + cron([4])
  expect proposed(log) == ["cron > schedule: 4, 0 gave up", "timer > schedule: 3, 0 gave up"]
}

test "of two synonyms with as many visitors, the one that more gave up on is first" {
  log = cron([1, 2, 3])
    + visits([4, 5, 6], ["ssl", "tls"], clicks: stays(:certificates))
    + visits([7], ["ssl"])
  expect proposed(log) == ["ssl > tls: 3, 1 gave up", "cron > schedule: 3, 0 gave up"]
}

test "a synonym's commonest phrase is first, and each of them gets its verdict" {
  log = visits([1], ["undo", "rollback"], clicks: stays(:rollback))
    + visits([2, 3], ["undo deploy", "rollback deploy"], clicks: stays(:rollback))
  report =
    report_on(Evidence(attempts_in(log, wherry_docs, Settings {}), wherry_docs), none, Settings {})
  expect report.synonyms.map(it => it.phrases) == [["undo deploy", "undo"]]
  expect report.verdicts_on(each("undo", "undo deploy"), wherry_docs)
    == ["The answer is in Rollback, which says “rollback” where people type “undo”."]
}

test "the same words have one line in the file, though they lead to two pages" {
  log = visits([1, 2, 3], ["https", "domain"], clicks: stays(:domains))
    + visits([4, 5, 6], ["https", "domain"], clicks: stays(:certificates))
  synonyms = synonyms_for(log)
  expect synonyms.size == 2
  expect synonyms_file(synonyms) == "https => https, domain\n"
}

test "slips, half words, dropped words and buried pages aren't synonyms" {
  phrases: List<Str> = each(
    ["rolback", "rollback"],
    ["enviro", "rollback"],
    ["rollback now", "rollback"],
    ["deploy", "rollback"],
  )
  expect proposed(visits([1, 2, 3], phrases, clicks: stays(:rollback))).is_empty()
}

test "half a word that finds a page is proposed as that page's word" {
  log = visits(List.filled_by(20, i => 100 + i), ["terraform"])
    + visits([1, 2, 3], ["colleague", "te"], clicks: stays(:roles))
  expect proposed(log) == ["colleague > team: 3, 0 gave up"]
}

test "a slip in a short word counts towards its phrase's synonym, and makes none of its own" {
  slip = each("aip key", "appi key", "ai key")
  log = visits([1, 2, 3, 4, 5, 6], ["api key", "secrets"], clicks: stays(:secrets))
    + visits([7, 8, 9], [slip, "secrets"], clicks: stays(:secrets))
  expect proposed(log) == ["api key > secrets: 9, 0 gave up"]
}

test "with nothing but slips for a phrase in their version, the slips count" {
  slips = visits([1, 2], ["timeuot", "limits"], clicks: stays(:limits))
    + visits([3], ["tiemout", "limits"], clicks: stays(:limits))
  expect proposed(slips) == ["timeout > limits: 3, 0 gave up"]
  expect proposed(slips + visits([4], ["timeout"], clicks: stays(:limits), version: :v2_8))
    == ["timeout > limits: 3, 0 gave up"]
}

test "a search that was typed over doesn't show what its phrase returns" {
  slips = visits([1, 2], ["timeuot", "limits"], clicks: stays(:limits))
    + visits([3], ["tiemout", "limits"], clicks: stays(:limits))
  typed_on = visits([4], ["timeout", "timeout error"], seconds_apart: 2)
  expect proposed(slips + typed_on) == ["timeout > limits: 3, 0 gave up"]
}

test "a synonym leaves out a phrase that returns its page, though it keeps the same change to another" {
  log = visits([1, 2, 3], ["timeout minutes", "limits minutes"], clicks: stays(:limits))
    + visits([4], ["timeuot", "limits"], clicks: stays(:limits))
    + visits([5], ["timeout"])
  synonyms = synonyms_for(log)
  expect synonyms.map(it => it.phrases) == [["timeout minutes"]]
  expect proposed(log) == ["timeout > limits: 3, 0 gave up"]
}

// Ways to search for "timeout". The site returns Limits and quotas for all but the slips.
table Typing | text: Str  | is_whole_word: Bool | is_slip: Bool {
  plain      | "timeout"  | true                | false
  dressed_up | "Timeout?" | true                | false
  swapped    | "timeuot"  | true                | true
  plural     | "timeouts" | true                | true
  half       | "timeo"    | false               | false
}

data Try { typing: Typing, is_on_old_version: Bool, goes_on_to_limits: Bool }
type Tries = List<Try> where it.size <= 10

fn Try.version(self) -> WherryVersion {
  if @is_on_old_version { :v2_8 } else { :v3_1 }
}

test "a slip counts only in a version where nobody finished the word correctly" (tries: Tries) {
  // These are enough to make "timeout" the usual spelling, and are on a version of their own.
  var log = visits(List.filled_by(20, i => 100 + i), ["timeout"], version: :v3_0)
  for visitor, it in tries {
    log.append(
      if it.goes_on_to_limits {
        visits([visitor], [it.typing.text, "limits"], clicks: stays(:limits), version: it.version())
      } else {
        visits([visitor], [it.typing.text], version: it.version())
      }
    )
  }

  attempts = attempts_in(log, wherry_docs, Settings {})
  known =
    tries.filter(it => it.typing.is_whole_word and not it.typing.is_slip).map(it => it.version())
  counted =
    tries.filter(it => it.typing.is_slip and it.goes_on_to_limits and not known.has(it.version()))
  picks: List<Version?> = [none, Version("2.8"), Version("3.1")]
  for pick in picks {
    visitors = counted.count(it => pick is none or pick == it.version().version())
    report = report_on(Evidence(attempts, wherry_docs), pick, Settings {})
    expect report.synonyms.map(it => it.visitors.size)
      == if visitors >= 3 { [visitors] } else { [] }
    expect report.held_back == if 1 <= visitors < 3 { 1 } else { 0 }
  }
}

test "a phrase that was strayed from is left out of a synonym, and so are its visitors" {
  log = visits([1, 2, 3], ["undo", "rollback"], clicks: stays(:rollback))
    + visits([4], ["undo deploy", "rollback deploy"], clicks: stays(:rollback))
  expect proposed(log + visits(crowd(9), ["undo deploy"])) == ["undo > rollback: 4, 9 gave up"]
  expect proposed(log + visits(crowd(10), ["undo deploy"])) == ["undo > rollback: 3, 0 gave up"]
}

test "a change that strayed isn't held back, whichever version the rest gave up on" {
  log = cron([1]) + visits(crowd(9), ["cron"], version: :v2_8)
  pick: Version? = each(none, some(Version("3.1")))
  expect report_on(
    Evidence(attempts_in(log, wherry_docs, Settings {}), wherry_docs),
    pick,
    Settings {},
  ).held_back == 1
  one_more = log + visits([2], ["cron"], version: :v3_0)
  expect report_on(
    Evidence(attempts_in(one_more, wherry_docs, Settings {}), wherry_docs),
    pick,
    Settings {},
  ).held_back == 0
}

test "one visitor who gives up again and again doesn't make others stray" {
  log = cron([1, 2, 3]) + visits(List.filled(40, 4), ["cron"])
  expect proposed(log) == ["cron > schedule: 3, 40 gave up"]
}

test "nobody strays to a page that their phrase returns in another version" {
  log = visits([1, 2, 3], ["timeuot", "limits"], clicks: stays(:limits))
    + visits(crowd(40), ["timeout"], version: :v2_8)
  expect synonyms_for(log).map(it => it.visitors.size) == [3]
}

test "a failure counts only if one of the synonym's phrases misses the page in its version" {
  // Nobody spelt "timeout" correctly on 3.1, so only 2.8 is known to return the page for it.
  log = visits([1, 2, 3], ["timeuot", "limits"], clicks: stays(:limits))
    + visits([4], ["timeout minutes", "limits minutes"], clicks: stays(:limits))
    + visits([5], ["tiemout"])
    + visits(crowd(6), ["timeout"], version: :v2_8)
  expect proposed(log) == ["timeout > limits: 4, 1 gave up"]
  expect proposed(log + visits([6], ["timeout", "timeout minutes"], version: :v2_8))
    == ["timeout > limits: 4, 2 gave up"]
}
