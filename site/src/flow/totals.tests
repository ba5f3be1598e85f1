import ../sample/wherry { wherry_docs }
import ../analysis/attempts { attempts_in }
import ../analysis/docs { Doc }
import ../analysis/helpers { stays, visits }
import ../analysis/settings { Settings }

// Two fail with "schedule", one of them twice over. One finds its page by half the word, and one
// leaves at half the word.
fn sample() -> List<Attempt> {
  log = visits([1], ["schedule", "cron", "Schedule"])
    + visits([2], ["schedule"])
    + visits([3], ["sched"], clicks: stays(:schedules))
    + visits([4], ["schedu"])
  attempts_in(log, wherry_docs, Settings {})
}

test "half a word counts as half-typed unless it found a page" {
  expect totals_of(sample()) == Totals { searches: 6, half_typed: 1, attempts: 4, visitors: 4 }
  expect spellings_of("schedule", sample()) == [("schedule", 2), ("Schedule", 1), ("sched", 1)]
}

test "an attempt counts once for a phrase that it tried twice" {
  expect phrase_counts(sample()) == [("schedule", 3), ("cron", 1)]
}

test "picking a page narrows the outcomes' shares, but can't make a version seem never to fail" {
  filter = Filter { doc: Doc("schedules") }
  expect outcome_share(sample(), filter, :first_try) == Share { part: 1, whole: 1 }
  expect failure_share(sample(), filter) == Share { part: 2, whole: 4 }
}
