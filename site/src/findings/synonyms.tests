import ../analysis/attempts { attempts_in }
import ../analysis/helpers { returns, stays, visits }
import ../analysis/searches { Search }

fn proposed(log: [Search], settings: Settings = Settings {}) -> List<Text> {
  synonyms_in(attempts_in(log, settings), settings)
    .map(it => "{it.change.from} > {it.change.to}: {it.visitors.size}, {it.gave_up} gave up")
}

fn cron(visitors: [Int]) -> List<Search> {
  visits(visitors, ["cron", "schedule"], clicks: stays(:schedules))
}

test "three visitors make a synonym, and two don't however often they come" {
  expect proposed(cron([1, 2, 3])) == ["cron > schedule: 3, 0 gave up"]
  expect proposed(cron([1, 2, 1, 2, 1])).is_empty()
  expect proposed(cron([1, 2, 3]), settings: Settings { several: 4 }).is_empty()
}

test "a change that ends in an immediate return doesn't count" {
  bounced = visits([3], ["cron", "schedule"], clicks: returns(:schedules, 3s))
  expect proposed(cron([1, 2]) + bounced).is_empty()
  expect proposed(cron([1, 2, 4]) + bounced) == ["cron > schedule: 3, 1 gave up"]
}

test "only the words that changed are the synonym" {
  log = visits([1, 2], ["undo deploy", "rollback deploy"], clicks: stays(:rollback))
    + visits([3], ["undo", "rollback"], clicks: stays(:rollback))
  synonyms = synonyms_in(attempts_in(log, Settings {}), Settings {})
  expect synonyms.map(it => it.phrases) == [["undo deploy", "undo"]]
  expect synonyms_file(synonyms) == "undo => undo, rollback\n"
}

test "the same words that lead to different pages are different changes" {
  log = visits([1, 2], ["https", "domain"], clicks: stays(:domains))
    + visits([3], ["https", "domain"], clicks: stays(:certificates))
  expect proposed(log).is_empty()
}

test "each phrase that failed on the way is a change, and the best supported is first" {
  log = visits([1, 2, 3], ["timer", "cron", "schedule"], clicks: stays(:schedules)) + cron([4])
  expect proposed(log) == ["cron > schedule: 4, 0 gave up", "timer > schedule: 3, 0 gave up"]
}

test "typos, half words, dropped words and buried pages aren't synonyms" {
  phrases: List<Str> = each(
    ["rolback", "rollback"],
    ["enviro", "rollback"],
    ["rollback now", "rollback"],
    ["deploy", "rollback"],
  )
  expect proposed(visits([1, 2, 3], phrases, clicks: stays(:rollback))).is_empty()
}
